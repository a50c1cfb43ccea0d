// The words that the claims of `next_round` and `next_service` are written in. They say again, and
// apart from the code, what recording has to do.
part of rounds

// The steps of the sheet's plan that are ticked, in their order.
spec fn ticked_steps(sheet: Sheet) -> [Step] {
  steps_of(Plan(sheet.job())).filter(step => sheet.ticked.has(step.change()))
}

// When the work can be recorded.

spec fn is_recordable(sheet: Sheet) -> Bool {
  plan = Plan(sheet.job())
  ticks_tell_each_shim(sheet, steps_of(plan), ticked_steps(sheet))
    and borrows_only_free_shims(plan, ticked_steps(sheet))
    and are_gaps_current(sheet, plan, steps_of(plan))
}

// Whether all the ticks are of these steps, and they say which shim is in each valve.
spec fn ticks_tell_each_shim(sheet: Sheet, steps: [Step], done: [Step]) -> Bool {
  are_ticks_current(sheet, steps) and every step in steps { leaves_no_doubt(sheet, done, step) }
}

spec fn are_ticks_current(sheet: Sheet, steps: [Step]) -> Bool {
  every tick in sheet.ticked {
    any step in steps { step.change() == tick }
  }
}

// A step that's ticked can have happened. One that isn't ticked hasn't had its valve measured with
// the new shim or the stand-in.
spec fn leaves_no_doubt(sheet: Sheet, done: [Step], step: Step) -> Bool {
  if done.has(step) {
    (sheet.reading(step.place).is_empty or empties(done, step.place))
      and (if step.fitting?.source is some(:valve(donor)) { empties(done, donor) })
      and (step.returns is none or has_borrowed(done, step.place))
  } else {
    step.goes_in() is none or new_gap_for(sheet, step.place, step.goes_in()) is none
  }
}

// Whether each stand-in is free after the ticked steps that come before its own.
spec fn borrows_only_free_shims(plan: Plan, done: [Step]) -> Bool {
  every at, step in done {
    if step.borrows is some(thickness) { free_count(plan, done[..at], thickness) > 0 }
  }
}

// Whether each gap that was measured again is of a valve of the head, with the last shim that
// the steps put into it.
spec fn are_gaps_current(sheet: Sheet, plan: Plan, steps: [Step]) -> Bool {
  every place, recheck in sheet.rechecks {
    recheck.gap.is_blank()
      or (sheet.layout.has(place)
        and is_of_this_shim(recheck, sheet.reading(place), last_shim(plan, steps, place)))
  }
}

// What becomes of the gaps that were measured again.

// The gap that was measured again with this shim in the valve, if there's one.
spec fn new_gap_for(sheet: Sheet, place: Place, new_shim: Thickness?) -> Text? {
  recheck = sheet.rechecks.get(place) else return none
  if recheck.gap.is_blank() { return none }
  if is_of_this_shim(recheck, sheet.reading(place), new_shim) { recheck.gap } else { none }
}

// Whether it was measured with this new shim, or else with the one that the grid still shows.
spec fn is_of_this_shim(recheck: Recheck, reading: Reading, new_shim: Thickness?) -> Bool {
  recheck.new_shim == new_shim
    and if new_shim is none {
      recheck.beside is some(beside)
        and is_same_length(beside.gap, reading.gap)
        and is_same_length(beside.shim, reading.shim)
        and beside.stand_in == reading.stand_in
        and not beside.is_empty
        and not reading.is_empty
    }
}

// None is lost, whichever plan it was typed under.
spec fn keeps_every_new_gap(sheet: Sheet, next: Sheet) -> Bool {
  every place, recheck in sheet.rechecks {
    recheck.gap.is_blank() or next.reading(place).gap == recheck.gap
  }
}

// None ends up beside any shim but the one that it was measured with.
spec fn keeps_new_gaps_with_their_shims(sheet: Sheet, next: Sheet) -> Bool {
  every place, recheck in sheet.rechecks {
    recheck.gap.is_blank() or read_thickness(next.reading(place).shim) == shim_under(recheck)
  }
}

// The thickness that the valve held when it was measured again, if that was known.
spec fn shim_under(recheck: Recheck) -> Thickness? {
  if recheck.new_shim is some(thickness) { return thickness }
  beside = try recheck.beside
  if beside.stand_in is none { read_thickness(beside.shim) } else { beside.stand_in }
}

// What the grid shows afterward.

// A valve that got a shim has that one, and no gap that was measured with any other.
spec fn shows_the_new_shims(sheet: Sheet, next: Sheet) -> Bool {
  every tick in sheet.ticked {
    if tick.put_in is some(thickness) {
      shows_new_shim(sheet, tick.place, thickness, next.reading(tick.place))
    }
  }
}

spec fn shows_new_shim(sheet: Sheet, place: Place, thickness: Thickness, after: Reading) -> Bool {
  has_sound_shim(after, thickness)
    and not after.is_left_alone
    and after.gap == (new_gap_for(sheet, place, thickness) else "")
}

spec fn has_sound_shim(reading: Reading, thickness: Thickness) -> Bool {
  read_thickness(reading.shim) == thickness
    and reading.stand_in is none
    and not reading.is_worn
    and not reading.is_empty
}

// A valve that got only a stand-in keeps its gap and its thickness, and has no mark. If it has been
// measured again, the stand-in is its shim.
spec fn shows_the_stand_ins(sheet: Sheet, next: Sheet) -> Bool {
  every tick in sheet.ticked {
    if tick.borrows is some(thickness) and not got_its_shim(sheet, tick.place) {
      next.reading(tick.place) == with_stand_in(sheet, tick.place, thickness)
    }
  }
}

spec fn with_stand_in(sheet: Sheet, place: Place, thickness: Thickness) -> Reading {
  before = sheet.reading(place)
  gap = new_gap_for(sheet, place, thickness)
    else return Reading { gap: before.gap, shim: before.shim, stand_in: thickness }
  Reading { gap, shim: write_length(thickness) }
}

spec fn got_its_shim(sheet: Sheet, place: Place) -> Bool {
  sheet.ticked.any(tick => tick.place == place and tick.put_in is not none)
}

spec fn got_a_stand_in(sheet: Sheet, place: Place) -> Bool {
  sheet.ticked.any(tick => tick.place == place and tick.borrows is not none)
}

// Any other valve keeps its thickness. It keeps its gap too, unless no shim is meant for it and it
// has been measured again. If its shim came out it's empty and not worn, and otherwise it keeps its
// marks. A stand-in is gone once it came out, and is the valve's shim once it's been measured.
spec fn keeps_the_other_shims(sheet: Sheet, steps: [Step], next: Sheet) -> Bool {
  every place: Place {
    if not got_its_shim(sheet, place) and not got_a_stand_in(sheet, place) {
      came_out = sheet.ticked.any(tick => tick.place == place)
      next.reading(place) == with_no_other_shim(sheet, steps, place, came_out)
    }
  }
}

spec fn with_no_other_shim(sheet: Sheet, steps: [Step], place: Place, came_out: Bool) -> Reading {
  before = sheet.reading(place)
  stays = sheet.layout.has(place) and not fills(steps, place)
  gap = if stays { new_gap_for(sheet, place, none) } else { none }
  measured_stand_in = if gap is none { none } else { before.stand_in }
  Reading {
    gap: gap else before.gap,
    shim: if measured_stand_in is some(thickness) { write_length(thickness) } else { before.shim },
    is_worn: before.is_worn and not came_out,
    is_empty: before.is_empty or came_out,
    stand_in: if came_out or gap is not none { none } else { before.stand_in },
    is_left_alone: before.is_left_alone and not came_out,
  }
}

spec fn marks_just_the_empty_valves(sheet: Sheet, next: Sheet) -> Bool {
  every place: Place { next.reading(place).is_empty == ends_up_empty(sheet, place) }
}

spec fn ends_up_empty(sheet: Sheet, place: Place) -> Bool {
  (sheet.reading(place).is_empty or sheet.ticked.any(tick => tick.place == place))
    and not got_its_shim(sheet, place)
    and not got_a_stand_in(sheet, place)
}

// A valve that's left alone keeps its mark and its shim, and no other gains the mark.
spec fn leaves_the_same_valves_alone(sheet: Sheet, next: Sheet) -> Bool {
  every place: Place { respects_the_mark(sheet.reading(place), next.reading(place)) }
}

spec fn respects_the_mark(before: Reading, after: Reading) -> Bool {
  if before.is_left_alone {
    after == Reading { ..before, gap: after.gap }
  } else {
    not after.is_left_alone
  }
}

spec fn has_same_settings(one: Sheet, other: Sheet) -> Bool {
  (one.engine, one.layout, one.turns_camshaft, one.intake, one.exhaust, one.supplier)
    == (
      other.engine,
      other.layout,
      other.turns_camshaft,
      other.intake,
      other.exhaust,
      other.supplier,
    )
}

// Where the shims have gone.

// No spare is lost or made up, and none changes its mark.
spec fn accounts_for_the_spares(sheet: Sheet, done: [Step], next: Sheet) -> Bool {
  every shim: Shim {
    next.spares.count_of(shim) - sheet.spares.count_of(shim)
      == done.count(step => frees(step, shim))
        - done.count(step => uses_up(step, shim))
        - left_standing(done, shim)
  }
}

// Counting the engine and the drawer together, the only new sound shims are those that were
// bought, and none is lost.
spec fn accounts_for_the_sound_shims(sheet: Sheet, done: [Step], next: Sheet) -> Bool {
  every thickness: Thickness {
    sound_shims(next, sheet.layout.places(), thickness)
      == sound_shims(sheet, sheet.layout.places(), thickness)
        + done.count(step => buys(step, thickness))
  }
}

// Whether the step takes a shim like this one out of the engine, and it's sound.
spec fn frees(step: Step, shim: Shim) -> Bool {
  step.removal is some(removal)
    and removal.destination != :scrap
    and shim == Shim { thickness: removal.thickness }
}

// Whether the step puts a shim like this one into the engine, and it wasn't bought.
spec fn uses_up(step: Step, shim: Shim) -> Bool {
  step.fitting is some(fitting)
    and fitting.source != :shop
    and shim == Shim { thickness: fitting.thickness }
}

// Whether the step borrows a shim like this one, and the work stops before it's returned.
spec fn lends(done: [Step], step: Step, shim: Shim) -> Bool {
  step.borrows is some(thickness) and not fills(done, step.place) and shim == Shim { thickness }
}

spec fn left_standing(done: [Step], shim: Shim) -> Int {
  done.count(step => lends(done, step, shim))
}

spec fn buys(step: Step, thickness: Thickness) -> Bool {
  step.fitting is some(fitting) and fitting.source == :shop and fitting.thickness == thickness
}

spec fn sound_shims(sheet: Sheet, places: [Place], thickness: Thickness) -> Int {
  places.count(place => holds(sheet.reading(place), thickness))
    + sheet.spares.count_of(Shim { thickness })
}

spec fn holds(reading: Reading, thickness: Thickness) -> Bool {
  has_sound_shim(reading, thickness) or reading.stand_in == thickness
}
