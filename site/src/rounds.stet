// Takes finished work into the sheet, so that the next plan starts from the engine as it is now.
import ./head { Place }
import ./instructions { Step, empties, fills, is_swap_order, puts_in_the_new_shim, steps_of }
import ./jobs { Shim }
import ./lengths { Thickness, is_same_length, read_thickness, thickness_reads_back, write_length }
import ./plans { Plan }
import ./sheets { Reading, Recheck, Sheet, is_as_typed }
import ./stand_ins {
  FreeShims, free_count, has_borrowed, is_stand_in_for, last_shim, last_shim_at, stand_in_for,
}

part proofs/rounds

// Why the ticks and the new gaps don't say which shim is in each valve, or the gaps have to stay.
pub type Obstacle =
  | stale_ticks
  | stale_gaps
  | out_of_order(step: Int)
  | measured_but_not_ticked(step: Int)
  | still_empty(List<Place>)

// Whether it was measured with this new shim, or else with the one that the grid still shows.
spec fn is_measured_with(recheck: Recheck, reading: Reading, new_shim: Thickness?) -> Bool {
  recheck.new_shim == new_shim
    and if new_shim is none {
      recheck.beside is some(beside)
        and is_same_length(beside.gap, reading.gap)
        and is_same_length(beside.shim, reading.shim)
        and beside.stand_in == reading.stand_in
        and not beside.is_empty
        and not reading.is_empty
    }
}

// The gap that was measured again with this shim in the valve, if there's one.
spec fn measured_again(sheet: Sheet, place: Place, new_shim: Thickness?) -> Text? {
  recheck = sheet.rechecks.get(place) else return none
  if recheck.gap.is_blank() { return none }
  if is_measured_with(recheck, sheet.reading(place), new_shim) { recheck.gap } else { none }
}

// Whether all the ticks are of these steps, and they say which shim is in each valve.
spec fn is_recordable(sheet: Sheet, steps: [Step], done: [Step]) -> Bool {
  are_ticks_current(sheet, steps) and every step in steps { leaves_no_doubt(sheet, done, step) }
}

// Whether each stand-in is free after the ticked steps that come before its own.
spec fn borrows_only_free_shims(plan: Plan, done: [Step]) -> Bool {
  every at, step in done {
    if step.borrows is some(thickness) { free_count(plan, done[..at], thickness) > 0 }
  }
}

spec fn are_ticks_current(sheet: Sheet, steps: [Step]) -> Bool {
  every tick in sheet.ticked {
    any step in steps { step.change() == tick }
  }
}

// Whether each gap that was measured again is of a valve of the head, with the last shim that
// the steps put into it.
spec fn are_gaps_current(sheet: Sheet, plan: Plan, steps: [Step]) -> Bool {
  every place, recheck in sheet.rechecks {
    recheck.gap.is_blank()
      or (sheet.layout.has(place)
        and is_measured_with(recheck, sheet.reading(place), last_shim(plan, steps, place)))
  }
}

// A step that's ticked can have happened. One that isn't ticked hasn't had its valve measured with
// the new shim or the stand-in.
spec fn leaves_no_doubt(sheet: Sheet, done: [Step], step: Step) -> Bool {
  if done.has(step) {
    (sheet.reading(step.place).is_empty or empties(done, step.place))
      and (if step.fitting?.source is some(:valve(donor)) { empties(done, donor) })
      and (step.returns is none or has_borrowed(done, step.place))
  } else {
    step.goes_in() is none or measured_again(sheet, step.place, step.goes_in()) is none
  }
}

// A valve that got a shim has that one, and no gap that was measured with any other.
spec fn shows_the_new_shims(sheet: Sheet, next: Sheet) -> Bool {
  every tick in sheet.ticked {
    if tick.put_in is some(thickness) {
      shows_new_shim(sheet, tick.place, thickness, next.reading(tick.place))
    }
  }
}

spec fn shows_new_shim(sheet: Sheet, place: Place, thickness: Thickness, after: Reading) -> Bool {
  has_sound_shim(after, thickness)
    and not after.is_left_alone
    and after.gap == (measured_again(sheet, place, thickness) else "")
}

spec fn has_sound_shim(reading: Reading, thickness: Thickness) -> Bool {
  read_thickness(reading.shim) == thickness
    and reading.stand_in is none
    and not reading.is_worn
    and not reading.is_empty
}

spec fn holds(reading: Reading, thickness: Thickness) -> Bool {
  has_sound_shim(reading, thickness) or reading.stand_in == thickness
}

// A valve that got only a stand-in keeps its gap and its thickness, and has no mark. If it has been
// measured again, the stand-in is its shim.
spec fn shows_the_stand_ins(sheet: Sheet, next: Sheet) -> Bool {
  every tick in sheet.ticked {
    if tick.borrows is some(thickness) and not got_its_shim(sheet, tick.place) {
      next.reading(tick.place) == with_stand_in(sheet, tick.place, thickness)
    }
  }
}

spec fn with_stand_in(sheet: Sheet, place: Place, thickness: Thickness) -> Reading {
  before = sheet.reading(place)
  gap = measured_again(sheet, place, thickness)
    else return Reading { gap: before.gap, shim: before.shim, stand_in: thickness }
  Reading { gap, shim: write_length(thickness) }
}

spec fn got_its_shim(sheet: Sheet, place: Place) -> Bool {
  sheet.ticked.any(tick => tick.place == place and tick.put_in is not none)
}

spec fn got_a_stand_in(sheet: Sheet, place: Place) -> Bool {
  sheet.ticked.any(tick => tick.place == place and tick.borrows is not none)
}

// Any other valve keeps its thickness. It keeps its gap too, unless no shim is meant for it and it
// has been measured again. If its shim came out it's empty and not worn, and otherwise it keeps its
// marks. A stand-in is gone once it came out, and is the valve's shim once it's been measured.
spec fn keeps_the_other_shims(sheet: Sheet, steps: [Step], next: Sheet) -> Bool {
  every place: Place {
    if not got_its_shim(sheet, place) and not got_a_stand_in(sheet, place) {
      came_out = sheet.ticked.any(tick => tick.place == place)
      next.reading(place) == with_no_other_shim(sheet, steps, place, came_out)
    }
  }
}

spec fn with_no_other_shim(sheet: Sheet, steps: [Step], place: Place, came_out: Bool) -> Reading {
  before = sheet.reading(place)
  stays = sheet.layout.has(place) and not fills(steps, place)
  gap = if stays { measured_again(sheet, place, none) } else { none }
  measured_stand_in = if gap is none { none } else { before.stand_in }
  Reading {
    gap: gap else before.gap,
    shim: if measured_stand_in is some(thickness) { write_length(thickness) } else { before.shim },
    is_worn: before.is_worn and not came_out,
    is_empty: before.is_empty or came_out,
    stand_in: if came_out or gap is not none { none } else { before.stand_in },
    is_left_alone: before.is_left_alone and not came_out,
  }
}

// Whether the step takes a shim like this one out of the engine, and it's sound.
spec fn frees(step: Step, shim: Shim) -> Bool {
  step.removal is some(removal)
    and removal.destination != :scrap
    and shim == Shim { thickness: removal.thickness }
}

// Whether the step puts a shim like this one into the engine, and it wasn't bought.
spec fn uses_up(step: Step, shim: Shim) -> Bool {
  step.fitting is some(fitting)
    and fitting.source != :shop
    and shim == Shim { thickness: fitting.thickness }
}

// Whether the step borrows a shim like this one, and the work stops before it's returned.
spec fn lends(done: [Step], step: Step, shim: Shim) -> Bool {
  step.borrows is some(thickness) and not fills(done, step.place) and shim == Shim { thickness }
}

spec fn left_standing(done: [Step], shim: Shim) -> Int {
  done.count(step => lends(done, step, shim))
}

spec fn buys(step: Step, thickness: Thickness) -> Bool {
  step.fitting is some(fitting) and fitting.source == :shop and fitting.thickness == thickness
}

spec fn sound_shims(sheet: Sheet, places: [Place], thickness: Thickness) -> Int {
  places.count(place => holds(sheet.reading(place), thickness))
    + sheet.spares.count_of(Shim { thickness })
}

// The thickness that the valve held when it was measured again, if that was known.
spec fn shim_under(recheck: Recheck) -> Thickness? {
  if recheck.new_shim is some(thickness) { return thickness }
  beside = try recheck.beside
  if beside.stand_in is none { read_thickness(beside.shim) } else { beside.stand_in }
}

spec fn has_same_settings(one: Sheet, other: Sheet) -> Bool {
  (one.engine, one.layout, one.turns_camshaft, one.intake, one.exhaust, one.supplier)
    == (
      other.engine,
      other.layout,
      other.turns_camshaft,
      other.intake,
      other.exhaust,
      other.supplier,
    )
}

spec fn respects_the_mark(before: Reading, after: Reading) -> Bool {
  if before.is_left_alone {
    after == Reading { ..before, gap: after.gap }
  } else {
    not after.is_left_alone
  }
}

// Only the ticked steps count, so a job can be recorded while some shims are still on order.
pub fn next_round(sheet: Sheet) -> Sheet {
  spec planned = steps_of(Plan(sheet.job()))
  spec ticked = planned.filter(step => sheet.ticked.has(step.change()))
  claim succeeds
    == (is_recordable(sheet, planned, ticked)
      and borrows_only_free_shims(Plan(sheet.job()), ticked)
      and are_gaps_current(sheet, Plan(sheet.job()), planned))

  claim if succeeds { shows_the_new_shims(sheet, result) }
  claim if succeeds { shows_the_stand_ins(sheet, result) }
  claim if succeeds { keeps_the_other_shims(sheet, planned, result) }

  claim if succeeds {
    every place: Place {
      result.reading(place).is_empty == ends_up_empty(sheet, place)
    }
  }

  // Recording keeps each mark, and a valve that's left alone keeps its shim.
  claim if succeeds {
    every place: Place {
      respects_the_mark(sheet.reading(place), result.reading(place))
    }
  }

  // No gap that was measured again is lost, whichever plan it was typed under.
  claim if succeeds {
    every place, recheck in sheet.rechecks {
      recheck.gap.is_blank() or result.reading(place).gap == recheck.gap
    }
  }

  // Nor does one end up beside any shim but the one that it was measured with.
  claim if succeeds {
    every place, recheck in sheet.rechecks {
      recheck.gap.is_blank() or read_thickness(result.reading(place).shim) == shim_under(recheck)
    }
  }

  // No spare is lost or made up, and none changes its mark.
  claim if succeeds {
    every shim: Shim {
      result.spares.count_of(shim) - sheet.spares.count_of(shim)
        == ticked.count(step => frees(step, shim))
          - ticked.count(step => uses_up(step, shim))
          - left_standing(ticked, shim)
    }
  }

  // Counting the engine and the drawer together, the only new sound shims are those that were
  // bought, and none is lost.
  claim if succeeds {
    every thickness: Thickness {
      sound_shims(result, sheet.layout.places(), thickness)
        == sound_shims(sheet, sheet.layout.places(), thickness)
          + ticked.count(step => buys(step, thickness))
    }
  }

  claim if succeeds {
    result.ticked.is_empty() and result.rechecks.size == 0 and has_same_settings(result, sheet)
  }

  plan = Plan(sheet.job())
  steps = steps_of(plan)
  done = steps.filter(step => sheet.ticked.has(step.change()))
  check_ticks(sheet, steps, done)
  check_stand_ins(plan, done)
  if not stale_gaps(sheet, plan, steps).is_empty() { fail Obstacle.stale_gaps }

  var next = Sheet { ..sheet, ticked: [], rechecks: Map() }
  carry_out_all(edit next, done)
  spec swapped = next
  leave_stand_ins(edit next, done)
  spec lent = next
  take_new_gaps(edit next.readings, sheet, plan, steps)
  proof readings_follow_the_ticks(sheet, plan, steps, done, swapped, lent, next)
  proof marks_are_respected(sheet, plan, steps, next)
  prove ticked == done
  prove every shim: Shim { left_standing(ticked, shim) == left_standing(done, shim) }
  spec places = sheet.layout.places()
  prove every thickness: Thickness {
    sound_shims(next, places, thickness)
      == sound_shims(sheet, places, thickness) + done.count(step => buys(step, thickness))
  } by {
    engine_follows_the_ticks(sheet, plan, steps, done, places, swapped, thickness)
    engine_gains_the_stand_ins(sheet, plan, steps, done, places, swapped, next, thickness)
  }

  next
}

// The next service starts from the shims that the last one put in.
pub fn next_service(sheet: Sheet) -> Sheet {
  spec planned = steps_of(Plan(sheet.job()))
  spec ticked = planned.filter(step => sheet.ticked.has(step.change()))
  claim succeeds
    == (is_recordable(sheet, planned, ticked)
      and borrows_only_free_shims(Plan(sheet.job()), ticked)
      and are_gaps_current(sheet, Plan(sheet.job()), planned)
      and every place: Place {
        not (sheet.layout.has(place) and ends_up_empty(sheet, place))
      })

  claim if succeeds {
    every tick in sheet.ticked {
      if tick.put_in is some(thickness) { has_sound_shim(result.reading(tick.place), thickness) }
    }
  }

  claim if succeeds {
    every place: Place {
      result.reading(place).gap == ""
        and result.reading(place).stand_in is none
        and not result.reading(place).is_left_alone
    }
  }

  var next = next_round(sheet)
  empty = next.layout.places().filter(place => next.reading(place).is_empty)
  prove every place: Place {
    empty.has(place) == (sheet.layout.has(place) and ends_up_empty(sheet, place))
  }

  prove empty.is_empty() or (sheet.layout.has(empty[0]) and ends_up_empty(sheet, empty[0]))
  if not empty.is_empty() { fail Obstacle.still_empty(empty) }
  next.clear_gaps()
  next
}

spec fn ends_up_empty(sheet: Sheet, place: Place) -> Bool {
  (sheet.reading(place).is_empty or sheet.ticked.any(tick => tick.place == place))
    and not got_its_shim(sheet, place)
    and not got_a_stand_in(sheet, place)
}

fn check_ticks(sheet: Sheet, steps: [Step], done: [Step]) {
  claim succeeds == is_recordable(sheet, steps, done)

  if has_stale_ticks(sheet, steps) { fail Obstacle.stale_ticks }
  for step in steps {
    if done.has(step) {
      if skips_a_step(sheet, done, step) { fail Obstacle.out_of_order(step.number) }
    } else if step.goes_in() is some(thickness) {
      is_measured = not sheet.gap_afterward(step.place, thickness).is_blank()
      if is_measured { fail Obstacle.measured_but_not_ticked(step.number) }
    }
  }
}

fn check_stand_ins(plan: Plan, done: [Step]) {
  claim succeeds == borrows_only_free_shims(plan, done)

  var free = FreeShims(plan)
  for at, step in done {
    invariant every thickness: Thickness {
      free.count(thickness) == free_count(plan, done[..at], thickness)
    }

    if step.borrows is some(thickness) and free.count(thickness) <= 0 {
      fail Obstacle.out_of_order(step.number)
    }

    free.follow(step)
  }
}

fn has_stale_ticks(sheet: Sheet, steps: [Step]) -> Bool {
  claim result == not are_ticks_current(sheet, steps)

  changes = steps.map(step => step.change())
  sheet.ticked.any(change => not changes.has(change))
}

// The valves that were measured again under an earlier plan, or beside other entries in the grid,
// whose gaps the table no longer shows.
pub fn stale_gaps(sheet: Sheet, plan: Plan, steps: [Step]) -> List<Place> {
  claim result.is_empty() == are_gaps_current(sheet, plan, steps)

  var places = List<Place>()
  for place, recheck in sheet.rechecks {
    shown = sheet.gap_afterward(place, last_shim_at(plan, steps, place))
    is_shown = sheet.layout.has(place) and not shown.is_blank()
    if not is_shown and not recheck.gap.is_blank() { places.push(place) }
  }

  places
}

spec fn reading_in(readings: Map<Place, Reading>, place: Place) -> Reading {
  readings.get(place) else Reading {}
}

fn take_new_gaps(edit readings: Map<Place, Reading>, sheet: Sheet, plan: Plan, steps: [Step]) {
  claim every place: Place {
    reading_in(readings, place)
      == with_new_gap(sheet, plan, steps, place, reading_in(old readings, place))
  }

  places = sheet.layout.places()
  for at, place in places {
    invariant every other: Place {
      reading_in(readings, other)
        == if places[..at].has(other) {
          with_new_gap(sheet, plan, steps, other, reading_in(old readings, other))
        } else {
          reading_in(old readings, other)
        }
    }

    new_shim = last_shim_at(plan, steps, place)
    gap = sheet.gap_afterward(place, new_shim)
    if gap.is_blank() { continue }
    edit reading = readings.get_or_insert(place, Reading {})
    reading = measured(
      reading,
      gap,
      if new_shim is none { sheet.reading(place).stand_in } else { new_shim },
    )
  }
}

// `other_shim` is the one that the gap was measured with, unless that's the one in the entries.
fn measured(reading: Reading, gap: Str, other_shim: Thickness?) -> Reading {
  thickness = other_shim else return Reading { ..reading, gap }
  Reading { ..reading, gap, shim: write_length(thickness), stand_in: none }
}

spec fn with_new_gap(
  sheet: Sheet,
  plan: Plan,
  steps: [Step],
  place: Place,
  reading: Reading,
) -> Reading {
  measured_with(sheet, place, last_shim(plan, steps, place), reading)
}

spec fn measured_with(
  sheet: Sheet,
  place: Place,
  new_shim: Thickness?,
  reading: Reading,
) -> Reading {
  if not sheet.layout.has(place) { return reading }
  gap = measured_again(sheet, place, new_shim) else return reading
  measured(reading, gap, if new_shim is none { sheet.reading(place).stand_in } else { new_shim })
}

spec fn follows_the_steps(sheet: Sheet, done: [Step], swapped: Sheet) -> Bool {
  every place: Place {
    is_swapped(done, place, sheet.reading(place), swapped.reading(place))
  }
}

spec fn is_swapped(done: [Step], place: Place, before: Reading, after: Reading) -> Bool {
  if fills(done, place) { return has_shim_put_in(done, after, place) }
  after == if empties(done, place) { before.emptied() } else { before }
}

spec fn has_shim_put_in(done: [Step], reading: Reading, place: Place) -> Bool {
  reading.gap == "" and not reading.is_left_alone and any step in done {
    step.place == place
      and step.fitting is some(fitting)
      and has_sound_shim(reading, fitting.thickness)
  }
}

fn carry_out_all(edit sheet: Sheet, done: [Step]) {
  claim identical(sheet, Sheet { ..old sheet, readings: sheet.readings, spares: sheet.spares })
  claim follows_the_steps(old sheet, done, sheet)
  claim every shim: Shim {
    sheet.spares.count_of(shim) - (old sheet).spares.count_of(shim)
      == done.count(step => frees(step, shim)) - done.count(step => uses_up(step, shim))
  }

  for at, step in done {
    invariant every place: Place {
      sheet.reading(place)
        == if empties(done[..at], place) {
          (old sheet).reading(place).emptied()
        } else {
          (old sheet).reading(place)
        }
    }

    invariant every shim: Shim {
      sheet.spares.count_of(shim) - (old sheet).spares.count_of(shim)
        == done[..at].count(it => frees(it, shim))
    }

    take_out(edit sheet, step)
  }

  spec opened = sheet
  for at, step in done {
    invariant every place: Place {
      if fills(done[..at], place) {
        has_shim_put_in(done[..at], sheet.reading(place), place)
      } else {
        sheet.reading(place) == opened.reading(place)
      }
    }

    invariant every shim: Shim {
      opened.spares.count_of(shim) - sheet.spares.count_of(shim)
        == done[..at].count(it => uses_up(it, shim))
    }

    put_in(edit sheet, step)
  }
}

spec fn has_stand_in_left(done: [Step], place: Place, before: Reading, after: Reading) -> Bool {
  is_stand_in_for(done, place, after.stand_in)
    and after.stand_in is not none
    and after == Reading { gap: before.gap, shim: before.shim, stand_in: after.stand_in }
}

spec fn is_lent(done: [Step], place: Place, before: Reading, after: Reading) -> Bool {
  if fills(done, place) or not has_borrowed(done, place) { return after == before }
  has_stand_in_left(done, place, before, after)
}

// A stand-in that was borrowed and returned has changed nothing. Any other is still in its valve.
fn leave_stand_ins(edit sheet: Sheet, done: [Step]) {
  claim identical(sheet, Sheet { ..old sheet, readings: sheet.readings, spares: sheet.spares })
  claim every place: Place {
    is_lent(done, place, (old sheet).reading(place), sheet.reading(place))
  }

  claim every shim: Shim {
    (old sheet).spares.count_of(shim) - sheet.spares.count_of(shim) == left_standing(done, shim)
  }

  for at, step in done {
    invariant every place: Place {
      if fills(done, place) or not has_borrowed(done[..at], place) {
        sheet.reading(place) == (old sheet).reading(place)
      } else {
        has_stand_in_left(done[..at], place, (old sheet).reading(place), sheet.reading(place))
      }
    }

    invariant every shim: Shim {
      (old sheet).spares.count_of(shim) - sheet.spares.count_of(shim)
        == done[..at].count(it => lends(done, it, shim))
    }

    thickness = step.borrows else continue
    if done.any(other => other.place == step.place and other.fitting is not none) { continue }
    before = sheet.reading(step.place)
    sheet.readings[step.place] = Reading {
      ..before,
      is_worn: false,
      is_empty: false,
      stand_in: thickness,
    }

    take_from_spares(edit sheet.spares, thickness)
  }
}

fn is_opened(done: [Step], place: Place) -> Bool {
  done.any(step => step.place == place and step.removal is not none)
}

fn skips_a_step(sheet: Sheet, done: [Step], step: Step) -> Bool {
  if step.fitting?.source is some(:valve(donor)) and not is_opened(done, donor) { return true }
  if step.returns is not none and stand_in_for(done, step.place) is none { return true }
  not sheet.reading(step.place).is_empty and not is_opened(done, step.place)
}

// A sound shim that comes out goes among the spares, even if another step takes it from there.
fn take_out(edit sheet: Sheet, step: Step) {
  claim every place: Place {
    sheet.reading(place)
      == if place == step.place and step.removal is not none {
        (old sheet).reading(place).emptied()
      } else {
        (old sheet).reading(place)
      }
  }

  claim every shim: Shim {
    sheet.spares.count_of(shim) - (old sheet).spares.count_of(shim) == Int(frees(step, shim))
  }

  removal = step.removal else return
  sheet.readings[step.place] = sheet.reading(step.place).emptied()
  if removal.destination != :scrap { sheet.add_spares([Shim { thickness: removal.thickness }]) }
}

// A valve with another shim has no gap until it's measured, since the plan's is only a forecast.
fn put_in(edit sheet: Sheet, step: Step) {
  claim if step.fitting is some(fitting) {
    has_sound_shim(sheet.reading(step.place), fitting.thickness)
      and sheet.reading(step.place).gap == ""
      and not sheet.reading(step.place).is_left_alone
  }

  claim every place: Place {
    (place == step.place and step.fitting is not none)
      or sheet.reading(place) == (old sheet).reading(place)
  }

  claim every shim: Shim {
    (old sheet).spares.count_of(shim) - sheet.spares.count_of(shim) == Int(uses_up(step, shim))
  }

  fitting = step.fitting else return
  proof thickness_reads_back(fitting.thickness)
  sheet.readings[step.place] = Reading { shim: write_length(fitting.thickness) }
  if fitting.source != :shop { take_from_spares(edit sheet.spares, fitting.thickness) }
}

fn take_from_spares(edit spares: List<Shim>, thickness: Thickness) {
  claim every shim: Shim {
    (old spares).count_of(shim) - spares.count_of(shim) == Int(shim == Shim { thickness })
  }

  index = spares.find(Shim { thickness }) else panic("it's on hand by now")
  _ = spares.remove(index)
}
