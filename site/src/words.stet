// All that the page says. site/catalogs/de.json has it in German.
import locale
import messages
import ./head { Layout, Place, Side }
import ./lengths { read_length, write_length }
import ./outcomes { Destination, Source }
import ./rounds { Obstacle }
import ./verdicts { Verdict }

pub table Say                                 | text: Literal? {
  title                                       | `Valve Shim Swap Sheet`
  intake                                      | `Intake`
  exhaust                                     | `Exhaust`

  // The grid of valves.
  measure                                     | `Measure`
  measure_hint                                | `Type each gap and the shim it was measured with, in millimeters. The Enter key moves on to the next valve.`
  cylinder(number: Int)                       | `Cylinder {number}`
  front                                       | `Front`
  gap                                         | `Gap`
  shim                                        | `Shim`
  worn                                        | `worn`
  empty                                       | `empty`
  leave_alone                                 | `leave alone`
  stand_in                                    | `stand-in`
  gap_of(valve: Text)                         | `Gap of {valve}`
  shim_of(valve: Text)                        | `Shim of {valve}`
  worn_of(valve: Text)                        | `Shim of {valve} is worn`
  empty_of(valve: Text)                       | `{valve} is empty`
  leave_alone_of(valve: Text)                 | `{valve}: leave alone`
  remove_stand_in(valve: Text)                | `Remove the stand-in of {valve}`
  before_stand_in                             | `Gap and shim are from before the stand-in. To change them, remove it, and type a gap with the shim that it was measured with.`
  gap_example                                 | `Write it like 0.15`
  shim_example                                | `Write it like 2.55`
  unreadable                                  | `Can’t read it`
  no_range                                    | `No range yet`
  closed                                      | `No gap`
  too_tight                                   | `Too tight`
  in_range                                    | `In range`
  too_loose                                   | `Too loose`
  needs_gap                                   | `Gap missing`
  needs_shim                                  | `Shim missing`
  stays                                       | `stays`
  left_alone                                  | `left alone`
  no_size                                     | `No size`
  from_valve(valve: Text)                     | `from {valve}`
  from_spares                                 | `from spares`
  from_shop                                   | `to buy`

  // The engine.
  engine                                      | `Engine`
  engine_hint                                 | `Take the ranges from the workshop manual.`
  engine_name                                 | `Name`
  cylinders                                   | `Cylinders`
  two_banks                                   | `Two banks`
  turns_camshaft                              | `Camshaft is turned between valves`
  valves_of(side: Text)                       | `{side} valves`
  range_of(side: Text)                        | `{side} gap, mm`
  least_gap(side: Text)                       | `{side}: smallest gap`
  most_gap(side: Text)                        | `{side}: largest gap`
  range_missing                               | `Enter both ends, such as 0.15 and 0.20.`
  range_backward                              | `Put the smaller gap first.`
  per_cylinder(count: Int)                    | `{count} per cylinder`

  // The spares and the sizes for sale.
  spares                                      | `Spares`
  spares_hint                                 | `The shims in your drawer.`
  spares_entry                                | `Thicknesses to add`
  spares_example                              | `2.55 2.60 3x2.70`
  add                                         | `Add`
  unreadable_spare(word: Text)                | `“{word}” isn’t a thickness in millimeters, so nothing was added.`
  spare_without_decimals(word: Text)          | `“{word}” has no decimals and could be a count, so nothing was added.`
  count_without_spare(word: Text)             | `“{word}” is a count with no thickness after it, so nothing was added.`
  how_to_list                                 | `Write a count like 3x2.55, and a thickness like 3.00.`
  no_spares                                   | `No spares yet. The plan uses only the shims in the engine.`
  borrowed                                    | `borrowed`
  spare_is_worn(thickness: Text, number: Int) | `Spare {number}, {thickness}, is worn`
  remove_spare(thickness: Text, number: Int)  | `Remove spare {number}, {thickness}`
  supplier                                    | `For sale`
  supplier_hint                               | `Click a size to strike it out if you can’t get it.`
  thinnest                                    | `Thinnest`
  thickest                                    | `Thickest`
  size_step                                   | `In steps of`
  no_series(most: Int)                        | `These don’t make a series of 1 to {most} sizes, so the plan buys nothing.`
  sold_out(thickness: Text)                   | `{thickness} is sold out`

  // The totals and warnings.
  plan                                        | `Plan`
  plan_hint                                   | `The fewest purchases, then the fewest empty valves, and then the fewest moves.`
  faulty(count: Int)                          | `{count} to fix`
  purchases(count: Int)                       | `{count} to buy`
  moves(count: Int)                           | `{count, plural, one {# move} other {# moves}}`
  unsolved(count: Int)                        | `{count} with no size`
  left_out_count(count: Int)                  | `{count} not planned`
  nothing_measured                            | `The plan appears here once a valve has its range, its gap and its shim.`
  all_in_range                                | `Every valve is in range. There’s nothing to swap.`
  shortage(valve: Text, span: Text)           | `No size for {valve}, which needs {span} mm.`
  none_fits                                   | `Nothing on hand or for sale fits. If you find a shim that does, add it to the spares.`
  contested                                   | `Every shim on hand that fits is needed elsewhere, and none is for sale.`
  held_back                                   | `A shim fits but stays where it is, since its own valve has no size either.`
  held_alone                                  | `A shim fits but stays in a valve that’s left alone.`
  left_empty                                  | `The valve is left without a shim.`
  stays_empty                                 | `The valve is empty. Don’t turn the camshaft until it has a shim.`
  left_wrong                                  | `The valve keeps its old shim, and is still out of range.`
  left_stand_in                               | `The valve is left with a stand-in. Don’t run the engine.`
  needs_stand_in(valve: Text, span: Text)     | `{valve} needs a stand-in of {span} mm.`
  none_free                                   | `None is free in time, so don’t turn the camshaft while the valve is empty. If you find one, add it to the spares.`
  empty_and_unplanned(valves: Text)           | `Empty and not planned: {valves}.`
  fill_before_turning(count: Int)             | `Don’t turn the camshaft until {count, plural, one {it} other {each}} has a shim.`
  alone_out_of_range(valves: Text)            | `Left alone, though out of range: {valves}.`
  left_out(valves: Text)                      | `Not planned, because an entry is missing or can’t be read: {valves}.`
  closed_warning(valves: Text)                | `No gap at {valves}. A valve that’s held open may need a thinner shim than this plan says, so try a thin one and measure again before you buy.`
  unknown_shims(valves: Text)                 | `Type the shims of {valves} too, and the plan can shuffle them. That may save buying one.`

  // The shopping list.
  shopping_list                               | `Shopping list`
  nothing_to_buy                              | `Nothing to buy.`
  quantity                                    | `Qty`
  size                                        | `Size, mm`
  for_valves                                  | `For`
  fits                                        | `Fits`
  copy_list                                   | `Copy`
  copied                                      | `The shopping list is copied.`
  not_copied                                  | `This browser wouldn’t copy it.`

  // The swap order and its map.
  swap_order                                  | `Swap order`
  progress(done: Int, steps: Int)             | `{done} of {steps} done`
  nothing_to_swap                             | `Nothing to swap.`
  run_from_spares                             | `Starting with a spare`
  run_ring                                    | `Trading in a ring. Don’t turn the camshaft while a valve is empty.`
  run_from_shop                               | `Once the new shims have come`
  run_leaves_empty                            | `Leaving a valve empty. Don’t turn the camshaft until it has a shim.`
  run_lends_to_empty                          | `A stand-in for a valve that’s empty`
  run_lends_to_ring                           | `Trading in a ring, with a stand-in`
  run_lends_to_worn                           | `Leaving a stand-in. Don’t run the engine until the valve has its size.`
  step_done(number: Int)                      | `Step {number} is done`
  take_out                                    | `Out`
  put_in                                      | `In`
  to_valve(valve: Text)                       | `for {valve}`
  to_spares                                   | `to spares`
  to_scrap                                    | `worn, discard`
  newly_bought                                | `new`
  leave_empty                                 | `Leave it empty`
  already_empty                               | `Already empty`
  stale_ticks(valves: Text)                   | `The plan has changed since you ticked off {valves}. If that work is done, undo the change and press “Record the work” first, so that the plan knows where the shims are now.`
  forget_ticks                                | `Forget those ticks`
  swap_map                                    | `Where the shims end up`
  key_valve                                   | `from another valve`
  key_none                                    | `no size`

  // Measuring again, and recording the work.
  measure_again                               | `Measure again`
  measure_again_hint                          | `Once every valve has a shim, turn the engine over by hand to seat them.`
  valve                                       | `Valve`
  range                                       | `Range`
  old_gap                                     | `Old gap`
  old_shim                                    | `Old shim`
  new_shim                                    | `New shim`
  expected_gap                                | `Expected gap`
  measured_gap                                | `Measured`
  verdict                                     | `Result`
  gap_afterward(valve: Text)                  | `Gap of {valve} afterward`
  stale_gaps(valves: Text)                    | `The grid or the plan has changed since you measured {valves} again, so the table no longer shows what you found. To keep it, undo the change and press “Record the work” first.`
  forget_gaps                                 | `Forget those gaps`
  tick_all                                    | `Tick all`
  record_work                                 | `Record the work`
  record_hint                                 | `This takes the ticked steps and the new gaps into the grid and the spares, for another round or the next service.`
  recorded                                    | `The grid now shows the engine as it is.`
  obstacle_stale                              | `Some ticks are from an earlier plan. See the note in the swap order.`
  obstacle_stale_gaps                         | `Some new gaps were measured under an earlier plan. See the note below the table.`
  obstacle_order(step: Int)                   | `Step {step} is ticked, but a step that it needs isn’t.`
  obstacle_empty(valves: Text)                | `{valves} would be empty, and a gap can’t be measured again without a shim.`
  obstacle_not_ticked(step: Int)              | `Step {step} isn’t ticked, but its valve has been measured again.`

  // The sheet as a whole.
  undo                                        | `Undo`
  redo                                        | `Redo`
  sheet_menu                                  | `Sheet`
  new_sheet                                   | `Start a new sheet`
  clear_gaps                                  | `Clear the gaps, keep the shims`
  recorded_first                              | `The ticked steps were recorded first, so the grid has their shims.`
  not_cleared                                 | `No gaps were cleared.`
  show_example                                | `Show the example`
  save_file                                   | `Save as a file`
  open_file                                   | `Open a file`
  replace_question                            | `Replace this sheet?`
  replace_detail(changes: Int)                | `Undo can bring it back, but not after {changes} changes, once another tab changes the sheet, or once you leave the page. To keep it for good, save it as a file first.`
  replace                                     | `Replace`
  cancel                                      | `Cancel`
  not_a_sheet                                 | `That file isn’t a saved shim sheet, so nothing was changed.`
  file_name                                   | `valve-shims`
  welcome                                     | `Measure your valve gaps, and get the plan that buys the fewest shims.`
  welcome_detail                              | `This engine is an example. Change any number to try it.`
  start_own                                   | `Start with my engine`
  unreadable_save                             | `The sheet that this browser had saved can’t be read, so the example is shown.`

  // The printout.
  print                                       | `Print`
  date                                        | `Date`
  odometer                                    | `Odometer`
  in_millimeters                              | `All lengths in mm`
}

pub Say is translated

// Writes a length in millimeters, with the reader's decimal mark.
pub fn mm(length: Int) -> Text { write_length(length, decimal_mark: locale.decimal_mark()) }

pub fn mm_span(low: Int, high: Int) -> Text {
  if low == high { mm(low) } else { "{mm(low)}–{mm(high)}" }
}

pub fn stand_in_text(thickness: Int) -> Text { "{say(:stand_in)} {mm(thickness)}" }

// Shows an entry as the page understood it, or as it was typed if it can't be read.
pub fn tidied(typed: Str) -> Text {
  if read_length(typed) is some(length) { mm(length) } else { typed }
}

pub fn side_name(side: Side) -> Text {
  match side {
    :intake => say(:intake)
    :exhaust => say(:exhaust)
  }
}

// A valve is "Intake 3", or "Intake 3a" and "Intake 3b" where a cylinder has several.
pub fn valve_name(layout: Layout, place: Place) -> Text {
  letter = if layout.per_cylinder(place.side) == 1 { "" } else { ["a", "b", "c"][place.number - 1] }
  "{side_name(place.side)} {place.cylinder}{letter}"
}

pub fn valve_names(layout: Layout, places: [Place]) -> Text {
  locale.list(places.map(place => valve_name(layout, place)))
}

pub fn verdict_text(verdict: Verdict) -> Text {
  match verdict {
    :blank => ""
    :unreadable => say(:unreadable)
    :no_range => say(:no_range)
    :closed => say(:closed)
    :too_tight => say(:too_tight)
    :in_range => say(:in_range)
    :too_loose => say(:too_loose)
  }
}

pub fn source_text(layout: Layout, source: Source) -> Text {
  match source {
    :valve(place) => say(:from_valve(valve_name(layout, place)))
    :spares => say(:from_spares)
    :shop => say(:from_shop)
  }
}

pub fn destination_text(layout: Layout, destination: Destination) -> Text {
  match destination {
    :valve(place) => say(:to_valve(valve_name(layout, place)))
    :spares => say(:to_spares)
    :scrap => say(:to_scrap)
  }
}

pub fn obstacle_text(layout: Layout, obstacle: Obstacle) -> Text {
  match obstacle {
    :stale_ticks => say(:obstacle_stale)
    :stale_gaps => say(:obstacle_stale_gaps)
    :out_of_order(step) => say(:obstacle_order(step))
    :measured_but_not_ticked(step) => say(:obstacle_not_ticked(step))
    :still_empty(places) => say(:obstacle_empty(valve_names(layout, places)))
  }
}
