part of rounds

// The ticked steps and then the new gaps, taken together, give what `next_round` claims.
proof fn readings_follow_the_ticks(
  sheet: Sheet,
  plan: Plan,
  steps: [Instruction],
  done: [Instruction],
  swapped: Sheet,
  next: Sheet,
) {
  require every valve in plan.job.valves { sheet.layout.has(valve.place) }
  require is_swap_order(plan, steps) and is_recordable(sheet, steps, done)
  require every step: Instruction {
    done.has(step) == (steps.has(step) and sheet.ticked.has(step.change()))
  }

  require has_shims_put_in(sheet, done, swapped)
  require every place: Place {
    next.reading(place) == with_new_gap(sheet, plan, place, swapped.reading(place))
  }

  claim shows_the_new_shims(sheet, next)
  claim keeps_the_other_shims(sheet, steps, next)

  prove every step in steps { sheet.layout.has(step.place) }
  prove every step in done {
    if step.fitting is some(fitting) {
      planned_shim(plan, step.place) == fitting.thickness
        and has_sound_shim(swapped.reading(step.place), fitting.thickness)
        and swapped.reading(step.place).gap == ""
    }
  } by {
    puts_in_the_new_shim(plan, steps, step.place)
    prove fills(done, step.place)
  }

  prove every step in done {
    if step.fitting is some(fitting) {
      has_sound_shim(next.reading(step.place), fitting.thickness)
        and next.reading(step.place).gap
          == (measured_again(sheet, step.place, fitting.thickness) else "")
    }
  } by {
    prove sheet.layout.has(step.place)
    prove next.reading(step.place)
      == with_new_gap(sheet, plan, step.place, swapped.reading(step.place))
    prove next.reading(step.place).shim == swapped.reading(step.place).shim
  }

  prove every tick in sheet.ticked {
    any step in done { step.change() == tick }
  } by {
    if steps.first_where(step => step.change() == tick) is some(found) { prove done.has(found) }
  }

  prove every step in done {
    sheet.ticked.has(step.change()) and step.change().place == step.place
  }

  prove every place: Place {
    if not sheet.ticked.any(tick => tick.place == place) { not fills(done, place) }
  }

  prove every place: Place {
    fills(steps, place) == (planned_shim(plan, place) is not none)
  } by {
    puts_in_the_new_shim(plan, steps, place)
  }

  prove every place: Place {
    if planned_shim(plan, place) is some(thickness) and not fills(done, place) {
      measured_again(sheet, place, thickness) is none
    }
  } by {
    puts_in_the_new_shim(plan, steps, place)
  }
}
