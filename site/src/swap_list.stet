// The steps to follow at the engine, each with a box to tick.
import ./colors { Note, source_kind }
import ./instructions { Change, Step, steps_in }
import ./lengths { Thickness }
import ./order { Heading }
import ./presses
import ./state
import ./words { Say, destination_text, mm, say, source_text }

// These two differ only during a press that has ended an entry (see presses.stet). What's drawn is
// the plan as it was seen, and a click counts only as far as the plan as it is now agrees.
live changes_as_seen = steps_in(presses.runs_as_seen).map(step => step.change())
live changes_now = state.steps.map(step => step.change())

// These were done by an earlier plan, so the engine may no longer be as the grid says.
live stale_ticks = state.sheet.ticked.filter(change => not @changes_as_seen.has(change))

fn tick_step(change: Change, is_ticked: Bool) {
  if @changes_now.has(change) { set_ticked([change], is_ticked) }
}

fn tick_all() {
  if Set.of(@changes_as_seen) == Set.of(@changes_now) { set_ticked(@changes_now, true) }
}

fn forget_ticks() {
  set_ticked(@stale_ticks.filter(change => not @changes_now.has(change)), false)
}

fn set_ticked(changes: [Change], is_ticked: Bool) {
  state.change(sheet => for change in changes { sheet.set_ticked(change, is_ticked) })
}

pub view SwapOrder() {
  live done = @changes_as_seen.count(change => state.sheet.ticked.has(change))

  <div class="panel order" on.mousedown={presses.hold_steps(event.click_count)}>
    <header>
      <h3>{say(:swap_order)}</h3>
      if not @changes_as_seen.is_empty() {
        <span class="progress muted screen-only">
          {say(:progress(@done, @changes_as_seen.size))}
        </span>
        <button
          class="ghost small screen-only"
          disabled={@done == @changes_as_seen.size}
          on.click={tick_all()}
        >
          {say(:tick_all)}
        </button>
      }
    </header>
    if not @stale_ticks.is_empty() { <StaleTicks/> }
    if @changes_as_seen.is_empty() { <p class="muted">{say(:nothing_to_swap)}</p> }
    for index, run in presses.runs_as_seen key index {
      <div class="run">
        if index == 0 or presses.runs_as_seen[index - 1].heading != run.heading {
          <h4>{say(title_of(run.heading))}</h4>
        }
        <ol>
          for step in run.steps key step.number {
            <StepRow step={step}/>
          }
        </ol>
      </div>
    }
  </div>
}

view StaleTicks() {
  live places = Set.of(@stale_ticks.map(change => change.place)).keys()

  <Note gravity={:danger} class="stale" role="alert">
    "{say(:stale_ticks(state.names_of(@places)))} "
    <button class="link screen-only" on.click={forget_ticks()}>{say(:forget_ticks)}</button>
  </Note>
}

table title_of(heading: Heading) -> Say {
  :stand_in_for_empty => :run_lends_to_empty
  :spare              => :run_from_spares
  :ring_with_stand_in => :run_lends_to_ring
  :ring               => :run_ring
  :new_shims          => :run_from_shop
  :stand_in_for_worn  => :run_lends_to_worn
  :left_empty         => :run_leaves_empty
}

view StepRow(step: Step) {
  <li>
    <label class="step">
      <input
        type="checkbox"
        aria-label={say(:step_done(step.number))}
        checked={state.sheet.ticked.has(step.change())}
        on.change={tick_step(step.change(), checked)}
      />
      <b class="where">"{step.number}. {state.name_of(step.place)}"</b>
      " "
      if step.removal is some(removal) {
        <span class="half" data-source="">
          <i>{say(:take_out)}</i>" "
          if removal.is_stand_in { "{say(:stand_in)} " }
          <b>{mm(removal.thickness)}</b>
          " {destination_text(state.sheet.layout, removal.destination)}"
        </span>
      } else if step.returns is some(thickness) {
        <StandInHalf verb={:take_out} thickness={thickness} route={:to_spares}/>
      } else {
        <span class="half muted">{say(:already_empty)}</span>
      }
      " "
      if step.fitting is some(fitting) {
        <span class="half" data-source={source_kind(fitting.source)}>
          <i>{say(:put_in)}</i>" "<b>{mm(fitting.thickness)}</b>" "
          if fitting.source == :shop {
            {say(:newly_bought)}
          } else {
            {source_text(state.sheet.layout, fitting.source)}
          }
        </span>
      } else if step.borrows is some(thickness) {
        <StandInHalf verb={:put_in} thickness={thickness} route={:from_spares}/>
      } else {
        <span class="half muted">{say(:leave_empty)}</span>
      }
    </label>
  </li>
}

view StandInHalf(verb: Say, thickness: Thickness, route: Say) {
  <span class="half" data-source="stand-in">
    <i>{say(verb)}</i>" {say(:stand_in)} "<b>{mm(thickness)}</b>" {say(route)}"
  </span>
}
