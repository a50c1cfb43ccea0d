// Takes finished work into the sheet, so that the next plan starts from the engine as it is now.
// specs/rounds.stet defines the words in the claims.
import ./head { Place }
import ./instructions { Step, empties, fills, is_swap_order, puts_in_the_new_shim, steps_of }
import ./jobs { Shim }
import ./lengths { Thickness, is_same_length, read_thickness, thickness_reads_back, write_length }
import ./plans { Plan }
import ./sheets { Reading, Recheck, Sheet, is_as_typed }
import ./stand_ins {
  FreeShims, free_count, has_borrowed, is_stand_in_for, last_shim, last_shim_at, stand_in_for,
}

part specs/rounds, proofs/rounds

// Why the ticks and the new gaps don't say which shim is in each valve, or the gaps have to stay.
pub type Obstacle =
  | stale_ticks
  | stale_gaps
  | out_of_order(step: Int)
  | measured_but_not_ticked(step: Int)
  | still_empty(List<Place>)

// Only the ticked steps count, so a job can be recorded while some shims are still on order.
pub fn next_round(sheet: Sheet) -> Sheet {
  spec planned = steps_of(Plan(sheet.job()))
  spec ticked = ticked_steps(sheet)
  claim succeeds == is_recordable(sheet)

  // The grid shows the engine as it is now.
  claim if succeeds { shows_the_new_shims(sheet, result) }
  claim if succeeds { shows_the_stand_ins(sheet, result) }
  claim if succeeds { keeps_the_other_shims(sheet, planned, result) }
  claim if succeeds { marks_just_the_empty_valves(sheet, result) }
  claim if succeeds { leaves_the_same_valves_alone(sheet, result) }

  // No measurement is lost or misplaced, and no shim is lost or made up.
  claim if succeeds { keeps_every_new_gap(sheet, result) }
  claim if succeeds { keeps_new_gaps_with_their_shims(sheet, result) }
  claim if succeeds { accounts_for_the_spares(sheet, ticked, result) }
  claim if succeeds { accounts_for_the_sound_shims(sheet, ticked, result) }

  claim if succeeds {
    result.ticked.is_empty() and result.rechecks.size == 0 and has_same_settings(result, sheet)
  }

  plan = Plan(sheet.job())
  steps = steps_of(plan)
  done = steps.filter(step => sheet.ticked.has(step.change()))
  check_ticks(sheet, steps, done)
  check_stand_ins(plan, done)
  if not stale_gaps(sheet, plan, steps).is_empty() { fail Obstacle.stale_gaps }

  var next = Sheet { ..sheet, ticked: [], rechecks: Map() }
  carry_out_all(edit next, done)
  spec swapped = next
  leave_stand_ins(edit next, done)
  spec lent = next
  take_new_gaps(edit next.readings, sheet, plan, steps)

  proof readings_follow_the_ticks(sheet, plan, steps, done, swapped, lent, next)
  proof marks_are_respected(sheet, plan, steps, next)
  prove ticked == done
  spec places = sheet.layout.places()
  prove every valve in plan.job.valves { places.has(valve.place) and is_as_typed(sheet, valve) }
  prove every thickness: Thickness {
    sound_shims(next, places, thickness)
      == sound_shims(sheet, places, thickness) + done.count(step => buys(step, thickness))
  } by {
    engine_follows_the_ticks(sheet, plan, steps, done, places, swapped, thickness)
    engine_gains_the_stand_ins(sheet, plan, steps, done, places, swapped, next, thickness)
  }

  next
}

// The next service starts from the shims that the last one put in.
pub fn next_service(sheet: Sheet) -> Sheet {
  claim succeeds
    == (is_recordable(sheet) and every place: Place {
      not (sheet.layout.has(place) and ends_up_empty(sheet, place))
    })

  claim if succeeds {
    every tick in sheet.ticked {
      if tick.put_in is some(thickness) { has_sound_shim(result.reading(tick.place), thickness) }
    }
  }

  claim if succeeds {
    every place: Place {
      result.reading(place).gap == ""
        and result.reading(place).stand_in is none
        and not result.reading(place).is_left_alone
    }
  }

  var next = next_round(sheet)
  empty = next.layout.places().filter(place => next.reading(place).is_empty)
  prove empty.is_empty() or (sheet.layout.has(empty[0]) and ends_up_empty(sheet, empty[0]))
  if not empty.is_empty() { fail Obstacle.still_empty(empty) }
  clear_gaps(edit next)
  next
}

// At the next service the shims are still known, and the gaps have to be measured anew. A
// stand-in is then the valve's ordinary shim, and no valve is left alone.
fn clear_gaps(edit sheet: Sheet) {
  // Until the work is recorded, only these say which shims are in the engine.
  proved require sheet.ticked.is_empty() and sheet.rechecks.size == 0

  // An empty valve's gap couldn't be measured again.
  proved require every place: Place {
    not (sheet.layout.has(place) and sheet.reading(place).is_empty)
  }

  claim identical(sheet, Sheet { ..old sheet, readings: sheet.readings })
  claim every place: Place {
    before = (old sheet).reading(place)
    sheet.reading(place)
      == if before.stand_in is some(thickness) {
        Reading { shim: write_length(thickness) }
      } else {
        Reading { ..before, gap: "", is_left_alone: false }
      }
  }

  for _, edit reading in sheet.readings {
    reading.gap = ""
    reading.is_left_alone = false
    if reading.stand_in is some(thickness) { reading = Reading { shim: write_length(thickness) } }
  }
}

// Whether the work can be recorded.

fn check_ticks(sheet: Sheet, steps: [Step], done: [Step]) {
  claim succeeds == ticks_tell_each_shim(sheet, steps, done)

  if has_stale_ticks(sheet, steps) { fail Obstacle.stale_ticks }
  for step in steps {
    if done.has(step) {
      if skips_a_step(sheet, done, step) { fail Obstacle.out_of_order(step.number) }
    } else if step.goes_in() is some(thickness) {
      is_measured = not sheet.gap_afterward(step.place, thickness).is_blank()
      if is_measured { fail Obstacle.measured_but_not_ticked(step.number) }
    }
  }
}

fn has_stale_ticks(sheet: Sheet, steps: [Step]) -> Bool {
  claim result == not are_ticks_current(sheet, steps)

  changes = steps.map(step => step.change())
  sheet.ticked.any(change => not changes.has(change))
}

fn skips_a_step(sheet: Sheet, done: [Step], step: Step) -> Bool {
  if step.fitting?.source is some(:valve(donor)) and not takes_out_of(done, donor) { return true }
  if step.returns is not none and stand_in_for(done, step.place) is none { return true }
  not sheet.reading(step.place).is_empty and not takes_out_of(done, step.place)
}

fn takes_out_of(done: [Step], place: Place) -> Bool {
  done.any(step => step.place == place and step.removal is not none)
}

fn check_stand_ins(plan: Plan, done: [Step]) {
  claim succeeds == borrows_only_free_shims(plan, done)

  var free = FreeShims(plan)
  for at, step in done {
    invariant every thickness: Thickness {
      free.count(thickness) == free_count(plan, done[..at], thickness)
    }

    if step.borrows is some(thickness) and free.count(thickness) <= 0 {
      fail Obstacle.out_of_order(step.number)
    }

    free.follow(step)
  }
}

// The valves that were measured again under an earlier plan, or beside other entries in the grid,
// whose gaps the table no longer shows.
pub fn stale_gaps(sheet: Sheet, plan: Plan, steps: [Step]) -> List<Place> {
  claim result.is_empty() == are_gaps_current(sheet, plan, steps)

  var places = List<Place>()
  for place, recheck in sheet.rechecks {
    shown = sheet.gap_afterward(place, last_shim_at(plan, steps, place))
    is_shown = sheet.layout.has(place) and not shown.is_blank()
    if not is_shown and not recheck.gap.is_blank() { places.push(place) }
  }

  places
}

// Recording it: first the plan's own shims, then the stand-ins, and then the new gaps.

// Every shim comes out before any goes in, so each is among the spares by the time that it's
// needed.
fn carry_out_all(edit sheet: Sheet, done: [Step]) {
  claim identical(sheet, Sheet { ..old sheet, readings: sheet.readings, spares: sheet.spares })
  claim follows_the_steps(old sheet, done, sheet)
  claim every shim: Shim {
    sheet.spares.count_of(shim) - (old sheet).spares.count_of(shim)
      == done.count(step => frees(step, shim)) - done.count(step => uses_up(step, shim))
  }

  for at, step in done {
    invariant every place: Place {
      sheet.reading(place)
        == if empties(done[..at], place) {
          (old sheet).reading(place).emptied()
        } else {
          (old sheet).reading(place)
        }
    }

    invariant every shim: Shim {
      sheet.spares.count_of(shim) - (old sheet).spares.count_of(shim)
        == done[..at].count(it => frees(it, shim))
    }

    take_out(edit sheet, step)
  }

  spec opened = sheet
  for at, step in done {
    invariant every place: Place {
      if fills(done[..at], place) {
        has_shim_put_in(done[..at], sheet.reading(place), place)
      } else {
        sheet.reading(place) == opened.reading(place)
      }
    }

    invariant every shim: Shim {
      opened.spares.count_of(shim) - sheet.spares.count_of(shim)
        == done[..at].count(it => uses_up(it, shim))
    }

    put_in(edit sheet, step)
  }
}

// A sound shim that comes out goes among the spares, even if another step takes it from there.
fn take_out(edit sheet: Sheet, step: Step) {
  claim every place: Place {
    sheet.reading(place)
      == if place == step.place and step.removal is not none {
        (old sheet).reading(place).emptied()
      } else {
        (old sheet).reading(place)
      }
  }

  claim every shim: Shim {
    sheet.spares.count_of(shim) - (old sheet).spares.count_of(shim) == Int(frees(step, shim))
  }

  removal = step.removal else return
  sheet.readings[step.place] = sheet.reading(step.place).emptied()
  if removal.destination != :scrap { sheet.add_spares([Shim { thickness: removal.thickness }]) }
}

// A valve with another shim has no gap until it's measured, since the plan's is only a forecast.
fn put_in(edit sheet: Sheet, step: Step) {
  claim if step.fitting is some(fitting) {
    has_sound_shim(sheet.reading(step.place), fitting.thickness)
      and sheet.reading(step.place).gap == ""
      and not sheet.reading(step.place).is_left_alone
  }

  claim every place: Place {
    (place == step.place and step.fitting is not none)
      or sheet.reading(place) == (old sheet).reading(place)
  }

  claim every shim: Shim {
    (old sheet).spares.count_of(shim) - sheet.spares.count_of(shim) == Int(uses_up(step, shim))
  }

  fitting = step.fitting else return
  proof thickness_reads_back(fitting.thickness)
  sheet.readings[step.place] = Reading { shim: write_length(fitting.thickness) }
  if fitting.source != :shop { take_from_spares(edit sheet.spares, fitting.thickness) }
}

fn take_from_spares(edit spares: List<Shim>, thickness: Thickness) {
  claim every shim: Shim {
    (old spares).count_of(shim) - spares.count_of(shim) == Int(shim == Shim { thickness })
  }

  index = spares.find(Shim { thickness }) else panic("it's on hand by now")
  _ = spares.remove(index)
}

// A stand-in that was borrowed and returned has changed nothing. Any other is still in its valve.
fn leave_stand_ins(edit sheet: Sheet, done: [Step]) {
  claim identical(sheet, Sheet { ..old sheet, readings: sheet.readings, spares: sheet.spares })
  claim every place: Place {
    is_lent(done, place, (old sheet).reading(place), sheet.reading(place))
  }

  claim every shim: Shim {
    (old sheet).spares.count_of(shim) - sheet.spares.count_of(shim) == left_standing(done, shim)
  }

  for at, step in done {
    invariant every place: Place {
      if fills(done, place) or not has_borrowed(done[..at], place) {
        sheet.reading(place) == (old sheet).reading(place)
      } else {
        has_stand_in_left(done[..at], place, (old sheet).reading(place), sheet.reading(place))
      }
    }

    invariant every shim: Shim {
      (old sheet).spares.count_of(shim) - sheet.spares.count_of(shim)
        == done[..at].count(it => lends(done, it, shim))
    }

    thickness = step.borrows else continue
    if done.any(other => other.place == step.place and other.fitting is not none) { continue }
    before = sheet.reading(step.place)
    sheet.readings[step.place] = Reading {
      ..before,
      is_worn: false,
      is_empty: false,
      stand_in: thickness,
    }

    take_from_spares(edit sheet.spares, thickness)
  }
}

fn take_new_gaps(edit readings: Map<Place, Reading>, sheet: Sheet, plan: Plan, steps: [Step]) {
  claim every place: Place {
    reading_in(readings, place) == once_its_gap_is_taken(
      sheet,
      place,
      last_shim(plan, steps, place),
      reading_in(old readings, place),
    )
  }

  places = sheet.layout.places()
  for at, place in places {
    invariant every other: Place {
      reading_in(readings, other)
        == if places[..at].has(other) {
          once_its_gap_is_taken(
            sheet,
            other,
            last_shim(plan, steps, other),
            reading_in(old readings, other),
          )
        } else {
          reading_in(old readings, other)
        }
    }

    new_shim = last_shim_at(plan, steps, place)
    gap = sheet.gap_afterward(place, new_shim)
    if gap.is_blank() { continue }
    edit reading = readings.get_or_insert(place, Reading {})
    reading = with_new_gap(
      reading,
      gap,
      if new_shim is none { sheet.reading(place).stand_in } else { new_shim },
    )
  }
}

// `other_shim` is the one that the gap was measured with, unless that's the one in the entries.
fn with_new_gap(reading: Reading, gap: Str, other_shim: Thickness?) -> Reading {
  thickness = other_shim else return Reading { ..reading, gap }
  Reading { ..reading, gap, shim: write_length(thickness), stand_in: none }
}
