// What each stage of recording does, and the lemmas that lead from there to its claims.
part of rounds

spec fn follows_the_steps(sheet: Sheet, done: [Step], swapped: Sheet) -> Bool {
  every place: Place {
    is_swapped(done, place, sheet.reading(place), swapped.reading(place))
  }
}

spec fn is_swapped(done: [Step], place: Place, before: Reading, after: Reading) -> Bool {
  if fills(done, place) { return has_shim_put_in(done, after, place) }
  after == if empties(done, place) { before.emptied() } else { before }
}

spec fn has_shim_put_in(done: [Step], reading: Reading, place: Place) -> Bool {
  reading.gap == "" and not reading.is_left_alone and any step in done {
    step.place == place
      and step.fitting is some(fitting)
      and has_sound_shim(reading, fitting.thickness)
  }
}

spec fn is_lent(done: [Step], place: Place, before: Reading, after: Reading) -> Bool {
  if fills(done, place) or not has_borrowed(done, place) { return after == before }
  has_stand_in_left(done, place, before, after)
}

spec fn has_stand_in_left(done: [Step], place: Place, before: Reading, after: Reading) -> Bool {
  is_stand_in_for(done, place, after.stand_in)
    and after.stand_in is not none
    and after == Reading { gap: before.gap, shim: before.shim, stand_in: after.stand_in }
}

spec fn reading_in(readings: Map<Place, Reading>, place: Place) -> Reading {
  readings.get(place) else Reading {}
}

// What `take_new_gaps` makes of one valve's reading, given the last shim that the steps put in.
spec fn once_its_gap_is_taken(
  sheet: Sheet,
  place: Place,
  new_shim: Thickness?,
  reading: Reading,
) -> Reading {
  if not sheet.layout.has(place) { return reading }
  gap = new_gap_for(sheet, place, new_shim) else return reading
  with_new_gap(
    reading,
    gap,
    if new_shim is none { sheet.reading(place).stand_in } else { new_shim },
  )
}

// The ticked steps, their stand-ins and then the new gaps give what `next_round` claims.
proof fn readings_follow_the_ticks(
  sheet: Sheet,
  plan: Plan,
  steps: [Step],
  done: [Step],
  swapped: Sheet,
  lent: Sheet,
  next: Sheet,
) {
  require is_swap_order(plan, steps) and ticks_tell_each_shim(sheet, steps, done)
  require are_gaps_current(sheet, plan, steps)
  require every step: Step {
    done.has(step) == (steps.has(step) and sheet.ticked.has(step.change()))
  }

  require follows_the_steps(sheet, done, swapped)
  require every place: Place {
    is_lent(done, place, swapped.reading(place), lent.reading(place))
  }

  require every place: Place {
    next.reading(place)
      == once_its_gap_is_taken(sheet, place, last_shim(plan, steps, place), lent.reading(place))
  }

  claim shows_the_new_shims(sheet, next) and shows_the_stand_ins(sheet, next)
  claim keeps_the_other_shims(sheet, steps, next)
  claim every place: Place { next.reading(place).is_empty == ends_up_empty(sheet, place) }
  claim every place: Place { keeps_its_new_gap(sheet, place, next.reading(place)) }
  claim every place: Place {
    gains_its_stand_in(done, place, swapped.reading(place), next.reading(place))
  }

  ticks_are_the_steps_done(sheet, plan, steps, done)
  prove every place: Place {
    is_recorded(sheet, steps, done, place, next.reading(place))
      and keeps_its_new_gap(sheet, place, next.reading(place))
      and gains_its_stand_in(done, place, swapped.reading(place), next.reading(place))
  } by {
    last_shim_is_in(sheet, plan, steps, done, place)
    valve_follows_the_ticks(
      sheet,
      steps,
      done,
      place,
      last_shim(plan, steps, place),
      swapped.reading(place),
      lent.reading(place),
      next.reading(place),
    )
  }

  ticks_tell_the_same(sheet, steps, done, next)
}

// A valve that's left alone has no step, so it has no tick either.
proof fn marks_are_respected(sheet: Sheet, plan: Plan, steps: [Step], next: Sheet) {
  require every valve in plan.job.valves { not sheet.reading(valve.place).is_left_alone }
  require is_swap_order(plan, steps) and are_ticks_current(sheet, steps)
  require shows_the_new_shims(sheet, next) and shows_the_stand_ins(sheet, next)
  require keeps_the_other_shims(sheet, steps, next)
  claim every place: Place { respects_the_mark(sheet.reading(place), next.reading(place)) }
}

spec fn are_ticks_of(sheet: Sheet, done: [Step]) -> Bool {
  (every tick in sheet.ticked {
    any step in done {
      step.place == tick.place
        and step.fitting?.thickness == tick.put_in
        and step.borrows == tick.borrows
    }
  })
    and (every step in done {
      any tick in sheet.ticked {
        step.place == tick.place
          and step.fitting?.thickness == tick.put_in
          and step.borrows == tick.borrows
      }
    })
    and every step in done { not step.only_borrows() or step.borrows is not none }
}

proof fn ticks_are_the_steps_done(sheet: Sheet, plan: Plan, steps: [Step], done: [Step]) {
  require is_swap_order(plan, steps) and are_ticks_current(sheet, steps)
  require every step: Step {
    done.has(step) == (steps.has(step) and sheet.ticked.has(step.change()))
  }

  claim are_ticks_of(sheet, done)
}

// What `next_round` claims of one valve, in terms of the steps that were done.
spec fn is_recorded(
  sheet: Sheet,
  steps: [Step],
  done: [Step],
  place: Place,
  after: Reading,
) -> Bool {
  (every step in done {
    if step.place == place and step.fitting is some(fitting) {
      shows_new_shim(sheet, place, fitting.thickness, after)
    }
  })
    and (every step in done {
      if step.place == place and step.borrows is some(thickness) and not fills(done, place) {
        after == with_stand_in(sheet, place, thickness)
      }
    })
    and (fills(done, place)
      or has_borrowed(done, place)
      or after == with_no_other_shim(sheet, steps, place, empties(done, place)))
}

proof fn ticks_tell_the_same(sheet: Sheet, steps: [Step], done: [Step], next: Sheet) {
  require are_ticks_of(sheet, done)
  require every place: Place { is_recorded(sheet, steps, done, place, next.reading(place)) }
  claim shows_the_new_shims(sheet, next) and shows_the_stand_ins(sheet, next)
  claim keeps_the_other_shims(sheet, steps, next)
  claim every place: Place { next.reading(place).is_empty == ends_up_empty(sheet, place) }
}

spec fn keeps_its_new_gap(sheet: Sheet, place: Place, after: Reading) -> Bool {
  recheck = sheet.rechecks.get(place) else return true
  recheck.gap.is_blank()
    or (after.gap == recheck.gap and read_thickness(after.shim) == shim_under(recheck))
}

spec fn gains_its_stand_in(done: [Step], place: Place, swapped: Reading, after: Reading) -> Bool {
  every thickness: Thickness {
    Int(holds(after, thickness))
      == Int(holds(swapped, thickness))
        + Int(done.any(step => step.place == place and lends(done, step, Shim { thickness })))
  }
}

// `last` is the shim that the steps leave in the valve. A new gap is of that one, and it has gone
// in.
spec fn is_in_if_measured(
  sheet: Sheet,
  steps: [Step],
  done: [Step],
  place: Place,
  last: Thickness?,
) -> Bool {
  is_measured = new_gap_for(sheet, place, last) is not none
  (if sheet.rechecks.get(place) is some(recheck) and not recheck.gap.is_blank() {
    is_measured and sheet.layout.has(place)
  })
    and (every step in done {
      if step.place == place and step.fitting is some(fitting) { last == fitting.thickness }
    })
    and (if last is none { not fills(steps, place) and not has_borrowed(done, place) })
    and (if is_measured and last is not none and not fills(done, place) {
      is_stand_in_for(done, place, last)
    })
    and (if has_borrowed(done, place) { sheet.reading(place).is_empty or empties(done, place) })
    and borrows_one_shim(done, place)
}

spec fn borrows_one_shim(steps: [Step], place: Place) -> Bool {
  every one in steps {
    every other in steps {
      if one.place == place
          and other.place == place
          and one.borrows is not none
          and other.borrows is not none {
        one == other
      }
    }
  }
}

proof fn last_shim_is_in(sheet: Sheet, plan: Plan, steps: [Step], done: [Step], place: Place) {
  require is_swap_order(plan, steps) and ticks_tell_each_shim(sheet, steps, done)
  require are_gaps_current(sheet, plan, steps)
  require every step in done { steps.has(step) }
  claim is_in_if_measured(sheet, steps, done, place, last_shim(plan, steps, place))
}

proof fn valve_follows_the_ticks(
  sheet: Sheet,
  steps: [Step],
  done: [Step],
  place: Place,
  last: Thickness?,
  swapped: Reading,
  lent: Reading,
  after: Reading,
) {
  require is_in_if_measured(sheet, steps, done, place, last)
  require is_swapped(done, place, sheet.reading(place), swapped)
    and is_lent(done, place, swapped, lent)
  require after == once_its_gap_is_taken(sheet, place, last, lent)
  claim is_recorded(sheet, steps, done, place, after)
  claim keeps_its_new_gap(sheet, place, after)
  claim gains_its_stand_in(done, place, swapped, after)

  if last is some(thickness) { thickness_reads_back(thickness) }
  if sheet.reading(place).stand_in is some(thickness) { thickness_reads_back(thickness) }
}

// The engine gains the stand-ins that are left in it, whether or not they've been measured.
proof fn engine_gains_the_stand_ins(
  sheet: Sheet,
  plan: Plan,
  steps: [Step],
  done: [Step],
  places: [Place],
  swapped: Sheet,
  next: Sheet,
  thickness: Thickness,
) {
  require every j in 0..places.size {
    every i in 0..j { places[i] != places[j] }
  }

  require every valve in plan.job.valves { places.has(valve.place) }
  require is_swap_order(plan, steps)
  require done == steps.filter(step => sheet.ticked.has(step.change()))
  require every place: Place {
    gains_its_stand_in(done, place, swapped.reading(place), next.reading(place))
  }

  spec shim = Shim { thickness }
  claim places.count(place => holds(next.reading(place), thickness))
    == places.count(place => holds(swapped.reading(place), thickness))
      + done.count(step => lends(done, step, shim))

  one_step_to_a_valve(places, done, step => lends(done, step, shim))
  counts_balance(
    places,
    place => holds(next.reading(place), thickness),
    _ => false,
    place => holds(swapped.reading(place), thickness),
    place => done.any(step => step.place == place and lends(done, step, shim)),
    _ => false,
  )
}

// The engine loses the sound shims that came out, and gains those that went in.
proof fn engine_follows_the_ticks(
  sheet: Sheet,
  plan: Plan,
  steps: [Step],
  done: [Step],
  places: [Place],
  swapped: Sheet,
  thickness: Thickness,
) {
  require every j in 0..places.size {
    every i in 0..j { places[i] != places[j] }
  }

  require every valve in plan.job.valves { places.has(valve.place) and is_as_typed(sheet, valve) }
  require is_swap_order(plan, steps) and ticks_tell_each_shim(sheet, steps, done)
  require done == steps.filter(step => sheet.ticked.has(step.change()))
  require follows_the_steps(sheet, done, swapped)

  spec shim = Shim { thickness }
  claim places.count(place => holds(swapped.reading(place), thickness))
      + done.count(step => frees(step, shim))
    == places.count(place => holds(sheet.reading(place), thickness))
      + done.count(step => uses_up(step, shim))
      + done.count(step => buys(step, thickness))

  ticks_come_in_order(sheet, plan, steps)
  prove every step in done {
    places.has(step.place)
      and (step.removal is none or frees(step, shim) == holds(sheet.reading(step.place), thickness))
  }

  // Each valve balances by itself.
  prove every place in places {
    Int(holds(swapped.reading(place), thickness))
        + Int(done.any(step => step.place == place and frees(step, shim)))
      == Int(holds(sheet.reading(place), thickness))
        + Int(done.any(step => step.place == place and uses_up(step, shim)))
        + Int(done.any(step => step.place == place and buys(step, thickness)))
  }

  one_step_to_a_valve(places, done, step => frees(step, shim))
  one_step_to_a_valve(places, done, step => uses_up(step, shim))
  one_step_to_a_valve(places, done, step => buys(step, thickness))
  counts_balance(
    places,
    place => holds(swapped.reading(place), thickness),
    place => done.any(step => step.place == place and frees(step, shim)),
    place => holds(sheet.reading(place), thickness),
    place => done.any(step => step.place == place and uses_up(step, shim)),
    place => done.any(step => step.place == place and buys(step, thickness)),
  )
}

// Two steps are about the same valve only if one just takes out and a later one just puts in.
spec fn does_nothing_twice(steps: [Step]) -> Bool {
  every j in 0..steps.size {
    every i in 0..j {
      steps[i].place != steps[j].place or (steps[i].fitting is none and steps[j].removal is none)
    }
  }
}

proof fn ticks_come_in_order(sheet: Sheet, plan: Plan, steps: [Step]) {
  require is_swap_order(plan, steps)
  claim does_nothing_twice(steps.filter(step => sheet.ticked.has(step.change())))
}

// If no valve has two steps of a kind, counting those steps is counting their valves.
proof fn one_step_to_a_valve(places: [Place], steps: [Step], is_counted: fn(Step) -> Bool) {
  require every j in 0..places.size {
    every i in 0..j { places[i] != places[j] }
  }

  require every step in steps { places.has(step.place) }
  require every j in 0..steps.size {
    every i in 0..j {
      not (steps[i].place == steps[j].place and is_counted(steps[i]) and is_counted(steps[j]))
    }
  }

  claim places.count(place => steps.any(step => step.place == place and is_counted(step)))
    == steps.count(is_counted)

  if steps.size > 0 {
    one_step_to_a_valve(places, steps[..steps.size - 1], is_counted)
  }
}

// What balances at each valve balances over the head.
proof fn counts_balance(
  places: [Place],
  a: fn(Place) -> Bool,
  b: fn(Place) -> Bool,
  c: fn(Place) -> Bool,
  d: fn(Place) -> Bool,
  e: fn(Place) -> Bool,
) {
  require every it in places {
    Int(a(it)) + Int(b(it)) == Int(c(it)) + Int(d(it)) + Int(e(it))
  }

  claim places.count(a) + places.count(b) == places.count(c) + places.count(d) + places.count(e)

  if places.size > 0 { counts_balance(places[..places.size - 1], a, b, c, d, e) }
}
