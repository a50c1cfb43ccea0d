import icons { Icon }
import widgets/toasts
import ./colors { Note }
import ./head { Place }
import ./rounds { Obstacle, next_round, stale_gaps }
import ./sheets { Sheet }
import ./state
import ./words { obstacle_text, say }

pub view RecordWork() {
  // A refusal is about the sheet as it was, so it's shown only until that changes.
  var refusal: (Sheet, Obstacle)? = none
  live has_work =
    not state.sheet.ticked.is_empty() or state.sheet.rechecks.any((_, it) => not it.gap.is_blank())
  live stale = stale_gaps(state.sheet, state.plan, state.steps)

  fn record() {
    next = next_round(state.sheet) catch obstacle {
      @refusal = (state.sheet, obstacle)
      return
    }

    state.replace_sheet(next)
    toasts.show(say(:recorded), kind: :success)
  }

  if not @stale.is_empty() { <StaleGaps places={@stale}/> }
  <div class="row screen-only">
    <button disabled={not @has_work} on.click={record()}>
      <Icon name={icons.check_check}/>{say(:record_work)}
    </button>
    <span class="muted">{say(:record_hint)}</span>
  </div>
  if @refusal is some((sheet, obstacle)) and sheet == state.sheet {
    <Note gravity={:danger} class="obstacle screen-only" role="alert">
      {obstacle_text(state.sheet.layout, obstacle)}
    </Note>
  }
}

view StaleGaps(places: [Place]) {
  <Note gravity={:danger} class="stale-gaps" role="alert">
    "{say(:stale_gaps(state.names_of(places)))} "
    <button
      class="link screen-only"
      on.click={state.change(sheet => sheet.rechecks.retain((place, _) => not places.has(place)))}
    >
      {say(:forget_gaps)}
    </button>
  </Note>
}
