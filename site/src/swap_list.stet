// The steps to follow at the engine, each with a box to tick.
import ./instructions { Change, Instruction }
import ./lengths { Thickness }
import ./order { Reason }
import ./outcomes { Destination }
import ./state
import ./valve_tile { source_kind, source_text }
import ./words { Say, mm, say }

live changes = state.instructions.map(instruction => instruction.change())

// These were done by an earlier plan, so the engine may no longer be as the grid says.
live stale_ticks = state.sheet.ticked.filter(change => not @changes.has(change))

fn set_ticked(changes: [Change], is_ticked: Bool) {
  state.change(sheet => for change in changes { sheet.set_ticked(change, is_ticked) })
}

pub view SwapOrder() {
  live done = @changes.count(change => state.sheet.ticked.has(change))

  <div class="panel order">
    <header>
      <h3>{say(:swap_order)}</h3>
      if not @changes.is_empty() {
        <span class="progress muted screen-only">{say(:progress(@done, @changes.size))}</span>
        <button
          class="ghost small screen-only"
          disabled={@done == @changes.size}
          on.click={set_ticked(@changes, true)}
        >
          {say(:tick_all)}
        </button>
      }
    </header>
    if not @stale_ticks.is_empty() { <StaleTicks/> }
    if @changes.is_empty() { <p class="muted">{say(:nothing_to_swap)}</p> }
    for index, run in state.runs key index {
      <div class="run">
        if index == 0 or state.runs[index - 1].reason != run.reason {
          <h4>{say(heading_for(run.reason))}</h4>
        }
        <ol>
          for instruction in run.instructions key instruction.number {
            <StepRow step={instruction}/>
          }
        </ol>
      </div>
    }
  </div>
}

view StaleTicks() {
  live places = Set.of(@stale_ticks.map(change => change.place)).keys()

  <p class="note stale" data-source="none" role="alert">
    "{say(:stale_ticks(state.names_of(@places)))} "
    <button class="link screen-only" on.click={set_ticked(@stale_ticks, false)}>
      {say(:forget_ticks)}
    </button>
  </p>
}

fn heading_for(reason: Reason) -> Say {
  match reason {
    :from_spares => :run_from_spares
    :from_shop => :run_from_shop
    :leaves_empty => :run_leaves_empty
    :lends_to_empty => :run_lends_to_empty
    :lends_to_ring => :run_lends_to_ring
    :lends_to_worn => :run_lends_to_worn
    :opens_ring | :ring_waits | :passes_on | :too_early => :run_ring
  }
}

view StepRow(step: Instruction) {
  <li>
    <label class="step">
      <input
        type="checkbox"
        aria-label={say(:step_done(step.number))}
        checked={state.sheet.ticked.has(step.change())}
        on.change={set_ticked([step.change()], checked)}
      />
      <b class="where">"{step.number}. {state.name_of(step.place)}"</b>
      " "
      if step.removal is some(removal) {
        <span class="half" data-source="">
          <i>{say(:take_out)}</i>" "
          if removal.is_stand_in { "{say(:stand_in)} " }
          <b>{mm(removal.thickness)}</b>
          " {destination_text(removal.destination)}"
        </span>
      } else if step.returns is some(thickness) {
        <StandInHalf verb={:take_out} thickness={thickness} route={:to_spares}/>
      } else {
        <span class="half muted">{say(:already_empty)}</span>
      }
      " "
      if step.fitting is some(fitting) {
        <span class="half" data-source={source_kind(fitting.source)}>
          <i>{say(:put_in)}</i>" "<b>{mm(fitting.thickness)}</b>" "
          if fitting.source == :shop { {say(:newly_bought)} } else { {source_text(fitting.source)} }
        </span>
      } else if step.borrows is some(thickness) {
        <StandInHalf verb={:put_in} thickness={thickness} route={:from_spares}/>
      } else {
        <span class="half muted">{say(:leave_empty)}</span>
      }
    </label>
  </li>
}

view StandInHalf(verb: Say, thickness: Thickness, route: Say) {
  <span class="half" data-source="stand-in">
    <i>{say(verb)}</i>" {say(:stand_in)} "<b>{mm(thickness)}</b>" {say(route)}"
  </span>
}

fn destination_text(destination: Destination) -> Text {
  match destination {
    :valve(place) => say(:to_valve(state.name_of(place)))
    :spares => say(:to_spares)
    :scrap => say(:to_scrap)
  }
}
