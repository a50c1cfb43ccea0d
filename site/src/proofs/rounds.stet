part of rounds

// The ticked steps and then the new gaps, taken together, give what `next_round` claims.
proof fn readings_follow_the_ticks(
  sheet: Sheet,
  plan: Plan,
  steps: [Instruction],
  done: [Instruction],
  swapped: Sheet,
  next: Sheet,
) {
  require every valve in plan.job.valves { sheet.layout.has(valve.place) }
  require is_swap_order(plan, steps) and is_recordable(sheet, steps, done)
  require every step: Instruction {
    done.has(step) == (steps.has(step) and sheet.ticked.has(step.change()))
  }

  require follows_the_steps(sheet, done, swapped)
  require every place: Place {
    next.reading(place) == with_new_gap(sheet, plan, place, swapped.reading(place))
  }

  claim shows_the_new_shims(sheet, next)
  claim keeps_the_other_shims(sheet, steps, next)

  prove every step in done {
    sheet.ticked.has(step.change()) and step.change().place == step.place
  }
}
