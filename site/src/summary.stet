// The plan in a few numbers, and what it can't put right.
import ./colors { Note }
import ./jobs { Valve }
import ./outcomes { Shortage, shortages }
import ./stand_ins { stand_in_for, stand_in_window }
import ./state
import ./words { Say, mm_span, say }

pub view Totals() {
  live tally = state.plan.tally()
  live left_out = state.sheet.left_out().size

  <a class="totals" href="#plan">
    <span>{say(:faulty(state.sheet.count_faulty()))}</span>
    <span data-source="shop">{say(:purchases(@tally.purchases))}</span>
    <span data-source="valve">{say(:moves(@tally.moves))}</span>
    if @tally.unsolved > 0 {
      <span data-source="none">{say(:unsolved(@tally.unsolved))}</span>
    }
    if @left_out > 0 {
      <span>{say(:left_out_count(@left_out))}</span>
    }
  </a>
}

pub view Warnings() {
  live places = state.sheet.layout.places()
  live left_out = state.sheet.left_out()
  live empty = state.sheet.empty_and_unplanned()
  live closed = @places.filter(place => state.sheet.verdict(place) == :closed)
  live lived_with = state.sheet.left_alone_out_of_range()
  live unopened = @places.filter(place => state.sheet.standing(place) == :fine_unopened)
  live tally = state.plan.tally()

  if not @empty.is_empty() {
    <Note gravity={:danger}>
      <b>{say(:empty_and_unplanned(state.names_of(@empty)))}</b>
      " {say(:fill_before_turning(@empty.size))}"
    </Note>
  }
  for shortage in shortages(state.plan) key shortage.valve.place { <NoSize shortage={shortage}/> }
  for valve in state.lacking key valve.place { <NoStandIn valve={valve}/> }
  if not @lived_with.is_empty() {
    <Note gravity={:warning}>{say(:alone_out_of_range(state.names_of(@lived_with)))}</Note>
  }
  if not @closed.is_empty() {
    <Note gravity={:warning}>{say(:closed_warning(state.names_of(@closed)))}</Note>
  }
  if @left_out.size == @places.size {
    <Note gravity={:plain}>{say(:nothing_measured)}</Note>
  } else if not @left_out.is_empty() {
    <Note gravity={:warning}>{say(:left_out(state.names_of(@left_out)))}</Note>
  } else if state.sheet.count_faulty() == 0 {
    <Note gravity={:all_well}>{say(:all_in_range)}</Note>
  }
  if not @unopened.is_empty() and @tally.purchases + @tally.unsolved > 0 {
    <Note gravity={:hint}>{say(:unknown_shims(state.names_of(@unopened)))}</Note>
  }
}

view NoSize(shortage: Shortage) {
  (thinnest, thickest) = shortage.valve.window()

  <Note gravity={:danger}>
    <b>{say(:shortage(state.name_of(shortage.valve.place), mm_span(thinnest, thickest)))}</b>
    " {say(cause_of(shortage))}"
    " {say(fate_of(shortage))}"
  </Note>
}

view NoStandIn(valve: Valve) {
  (thinnest, thickest) = stand_in_window(valve)

  <Note gravity={:danger}>
    <b>{say(:needs_stand_in(state.name_of(valve.place), mm_span(thinnest, thickest)))}</b>
    " {say(:none_free)}"
  </Note>
}

fn cause_of(shortage: Shortage) -> Say {
  if state.sheet.withholds_a_shim_from(shortage.valve) { return :held_alone }
  if shortage.is_held_back { return :held_back }
  if shortage.is_contested { :contested } else { :none_fits }
}

fn fate_of(shortage: Shortage) -> Say {
  if stand_in_for(state.steps, shortage.valve.place) is not none { return :left_stand_in }
  if shortage.valve.is_empty { return :stays_empty }
  if shortage.is_left_empty { return :left_empty }
  if shortage.valve.has_stand_in { :left_stand_in } else { :left_wrong }
}
