part of rounds

// The ticked steps and then the new gaps, taken together, give what `next_round` claims.
proof fn readings_follow_the_ticks(
  sheet: Sheet,
  plan: Plan,
  steps: [Instruction],
  done: [Instruction],
  swapped: Sheet,
  next: Sheet,
) {
  require every valve in plan.job.valves { sheet.layout.has(valve.place) }
  require is_swap_order(plan, steps) and is_recordable(sheet, steps, done)
  require every step: Instruction {
    done.has(step) == (steps.has(step) and sheet.ticked.has(step.change()))
  }

  require follows_the_steps(sheet, done, swapped)
  require every place: Place {
    next.reading(place) == with_new_gap(sheet, plan, steps, place, swapped.reading(place))
  }

  claim shows_the_new_shims(sheet, next)
  claim keeps_the_other_shims(sheet, steps, next)

  prove every step in done {
    sheet.ticked.has(step.change()) and step.change().place == step.place
  }
}

// The engine loses the sound shims that came out, and gains those that went in.
proof fn engine_follows_the_ticks(
  sheet: Sheet,
  plan: Plan,
  steps: [Instruction],
  done: [Instruction],
  places: [Place],
  swapped: Sheet,
  next: Sheet,
  thickness: Thickness,
) {
  require every j in 0..places.size {
    every i in 0..j { places[i] != places[j] }
  }

  require every valve in plan.job.valves { places.has(valve.place) and is_as_typed(sheet, valve) }
  require is_swap_order(plan, steps) and is_recordable(sheet, steps, done)
  require done == steps.filter(step => sheet.ticked.has(step.change()))
  require follows_the_steps(sheet, done, swapped)
  require every place: Place {
    next.reading(place) == with_new_gap(sheet, plan, steps, place, swapped.reading(place))
  }

  spec shim = Shim { thickness }
  claim places.count(place => holds(next.reading(place), thickness))
      + done.count(step => frees(step, shim))
    == places.count(place => holds(sheet.reading(place), thickness))
      + done.count(step => uses_up(step, shim))
      + done.count(step => buys(step, thickness))

  ticks_come_in_order(sheet, plan, steps)
  prove every step in done {
    places.has(step.place)
      and (step.removal is none or frees(step, shim) == holds(sheet.reading(step.place), thickness))
  }

  one_step_to_a_valve(places, done, step => frees(step, shim))
  one_step_to_a_valve(places, done, step => uses_up(step, shim))
  one_step_to_a_valve(places, done, step => buys(step, thickness))
  counts_balance(
    places,
    place => holds(next.reading(place), thickness),
    place => done.any(step => step.place == place and frees(step, shim)),
    place => holds(sheet.reading(place), thickness),
    place => done.any(step => step.place == place and uses_up(step, shim)),
    place => done.any(step => step.place == place and buys(step, thickness)),
  )
}

// Two steps are about the same valve only if one just takes out and a later one just puts in.
spec fn does_nothing_twice(steps: [Instruction]) -> Bool {
  every j in 0..steps.size {
    every i in 0..j {
      steps[i].place != steps[j].place or (steps[i].fitting is none and steps[j].removal is none)
    }
  }
}

proof fn ticks_come_in_order(sheet: Sheet, plan: Plan, steps: [Instruction]) {
  require is_swap_order(plan, steps)
  claim does_nothing_twice(steps.filter(step => sheet.ticked.has(step.change())))
}

// If no valve has two steps of a kind, counting those steps is counting their valves.
proof fn one_step_to_a_valve(
  places: [Place],
  steps: [Instruction],
  is_counted: fn(Instruction) -> Bool,
) {
  require every j in 0..places.size {
    every i in 0..j { places[i] != places[j] }
  }

  require every step in steps { places.has(step.place) }
  require every j in 0..steps.size {
    every i in 0..j {
      not (steps[i].place == steps[j].place and is_counted(steps[i]) and is_counted(steps[j]))
    }
  }

  claim places.count(place => steps.any(step => step.place == place and is_counted(step)))
    == steps.count(is_counted)

  if steps.size > 0 {
    one_step_to_a_valve(places, steps[..steps.size - 1], is_counted)
  }
}

// What balances at each valve balances over the head.
proof fn counts_balance(
  places: [Place],
  a: fn(Place) -> Bool,
  b: fn(Place) -> Bool,
  c: fn(Place) -> Bool,
  d: fn(Place) -> Bool,
  e: fn(Place) -> Bool,
) {
  require every it in places {
    Int(a(it)) + Int(b(it)) == Int(c(it)) + Int(d(it)) + Int(e(it))
  }

  claim places.count(a) + places.count(b) == places.count(c) + places.count(d) + places.count(e)

  if places.size > 0 { counts_balance(places[..places.size - 1], a, b, c, d, e) }
}
