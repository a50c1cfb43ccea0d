// One valve of the grid: its two entries, what they say, and what the plan does about it.
import icons { Icon }
import ./colors { source_kind }
import ./head { Place }
import ./length_field { LengthField, field_id, focus_next }
import ./lengths { Range, Thickness, read_gap, read_thickness }
import ./outcomes { Outcome, outcome_at }
import ./sheets { Standing }
import ./state
import ./words { Say, mm, mm_span, say, source_text, stand_in_text, verdict_text }

// Every tile then has a line for one, so that they stay level.
live has_stand_ins =
  state.sheet.layout.places().any(place => state.sheet.reading(place).stand_in is not none)

pub view ValveTile(place: Place) {
  live name = state.name_of(place)
  live reading = state.sheet.reading(place)
  live has_stand_in = @reading.stand_in is not none
  live range = state.sheet.limits(place.side).range()
  live verdict = state.sheet.verdict(place)
  live gap: Int? = state.sheet.valve(place)?.gap else read_gap(@reading.gap)
  live outcome = outcome_at(state.plan, place)

  <div class="valve" role="group" aria-label={@name} data-verdict={@verdict}>
    <h4>{@name}</h4>
    <label>
      <span>{say(:gap)}</span>
      <LengthField
        id={field_id(:gap, place)}
        aria-label={say(:gap_of(@name))}
        typed={@reading.gap}
        is_readable={@verdict != :unreadable}
        readonly={@has_stand_in}
        on.entry={state.change_reading(place, it => it.gap = copy value)}
        on.keydown.enter={focus_next(:gap, place)}
      />
    </label>
    <div class="finding">
      <Gauge range={@range} gap={@gap} outcome={@outcome}/>
      <p class="verdict">{verdict_text(@verdict)}</p>
    </div>
    <label>
      <span>{say(:shim)}</span>
      <LengthField
        id={field_id(:shim, place)}
        aria-label={say(:shim_of(@name))}
        typed={@reading.shim}
        is_readable={read_thickness(@reading.shim) is not none}
        readonly={@has_stand_in}
        on.entry={state.change_reading(place, it => it.shim = copy value)}
        on.keydown.enter={focus_next(:shim, place)}
      />
    </label>
    <label class="mark">
      <input
        type="checkbox"
        aria-label={say(:worn_of(@name))}
        checked={@reading.is_worn}
        disabled={@has_stand_in}
        on.change={state.change_reading(place, it => it.set_worn(checked))}
      />
      <span>{say(:worn)}</span>
    </label>
    <label class="mark">
      <input
        type="checkbox"
        aria-label={say(:empty_of(@name))}
        checked={@reading.is_empty}
        disabled={@has_stand_in}
        on.change={state.change_reading(place, it => it.set_empty(checked))}
      />
      <span>{say(:empty)}</span>
    </label>
    <label class="mark alone">
      <input
        type="checkbox"
        aria-label={say(:leave_alone_of(@name))}
        checked={@reading.is_left_alone}
        disabled={not @reading.is_as_measured()}
        on.change={state.change_reading(place, it => it.is_left_alone = checked)}
      />
      <span>{say(:leave_alone)}</span>
    </label>
    if @has_stand_ins { <StandIn place={place} stand_in={@reading.stand_in}/> }
    if @outcome is some(outcome) {
      <Advice outcome={outcome}/>
    } else {
      <WhyUnplanned place={place}/>
    }
    if @has_stand_in { <p class="locked">{say(:before_stand_in)}</p> }
  </div>
}

view StandIn(place: Place, stand_in: Thickness?) {
  live label = say(:remove_stand_in(state.name_of(place)))

  <div class="stand-in" data-source="stand-in">
    if stand_in is some(thickness) {
      <b>{stand_in_text(thickness)}</b>
      <button
        class="ghost icon small"
        aria-label={@label}
        data-tip={@label}
        on.click={state.change(sheet => sheet.remove_stand_in(place))}
      >
        <Icon name={icons.x}/>
      </button>
    }
  </div>
}

view WhyUnplanned(place: Place) {
  <p class="advice">
    if hint_for(state.sheet.standing(place)) is some(hint) { {say(hint)} }
  </p>
}

// A range that's missing is explained beside its fields.
table hint_for(standing: Standing) -> Say? {
  :left_alone(_)                                      => :left_alone
  :fine_unopened                                      => :stays
  :incomplete(:unreadable_gap)                        => :gap_example
  :incomplete(:unreadable_shim)                       => :shim_example
  :incomplete(:no_gap)                                => :needs_gap
  :incomplete(:no_shim)                               => :needs_shim
  :incomplete(:nothing_typed | :no_range) or :planned => none
}

view Advice(outcome: Outcome) {
  match outcome {
    :keeps => <p class="advice">{say(:stays)}</p>
    :gets(fitting) => {
      <p class="advice" data-source={source_kind(fitting.source)}>
        <b>{mm(fitting.thickness)}</b> " "
        <span>{source_text(state.sheet.layout, fitting.source)}</span>
      </p>
    }
    :no_size(shortage) => {
      (thinnest, thickest) = shortage.valve.window()
      <p class="advice" data-source="none">
        <b>{say(:no_size)}</b> " " <span>{mm_span(thinnest, thickest)}</span>
      </p>
    }
  }
}

// The range is the band in the middle. A dot shows the present gap, and a ring the planned one.
view Gauge(range: Range?, gap: Int?, outcome: Outcome?) {
  <svg class="gauge" viewBox="0 0 100 20" aria-hidden="true">
    <path class="track" d="M2 10H98"/>
    <rect class="band" x="35" y="2" width="30" height="16" rx="3"/>
    if range is some(wanted) {
      if outcome is some(:gets(fitting)) {
        <circle class="planned" cx={gauge_x(wanted, fitting.gap)} cy="10" r="5"/>
      }
      if gap is some(measured) {
        <circle class="measured" cx={gauge_x(wanted, measured)} cy="10" r="6"/>
      }
    }
  </svg>
}

fn gauge_x(range: Range, gap: Int) -> Int {
  (35 + 30 * (gap - range.min) / max(range.max - range.min, 1)).clamp(6, 94)
}
