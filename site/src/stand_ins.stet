// A stand-in is a wrong shim that keeps a valve from being empty while the camshaft is turned.
import ./head { Place }
import ./instructions { Step }
import ./jobs { Shim, Valve }
import ./lengths { Thickness, min_thickness }
import ./outcomes { new_shim_at, planned_shim }
import ./plans { Plan }

const least_gap = 50
const most_gap = 1000

pub fn can_stand_in(valve: Valve, thickness: Thickness) -> Bool {
  claim result == (50 <= valve.gap + valve.shim.thickness - thickness <= 1000)

  least_gap <= valve.gap_with(thickness) <= most_gap
}

// Returns the thinnest and the thickest shim that would stand in.
pub fn stand_in_window(valve: Valve) -> (Int, Int) {
  claim every thickness: Thickness {
    can_stand_in(valve, thickness) == (result.0 <= thickness <= result.1)
  }

  space = valve.gap + valve.shim.thickness
  thickest = space - least_gap

  // Beside a thin shim, the widest gap would call for one that's thinner than any there is.
  (max(space - most_gap, min(min_thickness, thickest)), thickest)
}

// Whether the plan gives this spare to a valve.
fn is_given(plan: Plan, spare: Int) -> Bool {
  plan.choices.any(choice => choice is :reuse(shim) and shim - plan.choices.size == spare)
}

// How many shims of this thickness are free after these steps: the sound spares that the plan gives
// to no valve, and those that were sent to the spares, less those that are standing in.
pub spec fn free_count(plan: Plan, done: [Step], thickness: Thickness) -> Int {
  spare_count(plan, thickness, plan.job.spares.size) + done.sum(step => gain(step, thickness))
}

spec fn spare_count(plan: Plan, thickness: Thickness, count: Int) -> Int {
  require 0 <= count <= plan.job.spares.size

  range_list(0, count)
    .count(at => plan.job.spares[at] == Shim { thickness } and not is_given(plan, at))
}

spec fn gain(step: Step, thickness: Thickness) -> Int {
  is_sent = step.removal is some(it) and it.destination == :spares and it.thickness == thickness
  Int(is_sent) + Int(step.returns == thickness) - Int(step.borrows == thickness)
}

// Counts the free shims of each thickness, as the steps are followed.
pub type FreeShims { counts: Map<Thickness, Int> = Map() }

pub spec fn counts_the_free(free: FreeShims, plan: Plan, done: [Step]) -> Bool {
  every thickness: Thickness { free.count(thickness) == free_count(plan, done, thickness) }
}

pub fn FreeShims.new(plan: Plan) -> FreeShims {
  claim counts_the_free(result, plan, [])

  var free = FreeShims {}
  for at, shim in plan.job.spares {
    invariant every thickness: Thickness {
      free.count(thickness) == spare_count(plan, thickness, at)
    }

    if not shim.is_worn and not is_given(plan, at) { free.add(shim.thickness, 1) }
  }

  free
}

pub fn FreeShims.count(self, thickness: Thickness) -> Int { @counts.get(thickness) else 0 }

fn FreeShims.add(edit self, thickness: Thickness, count: Int) {
  @counts[thickness] = @count(thickness) + count
}

pub fn FreeShims.follow(edit self, step: Step) {
  claim every thickness: Thickness {
    @count(thickness) == (old self).count(thickness) + gain(step, thickness)
  }

  if step.removal is some(removal) and removal.destination == :spares { @add(removal.thickness, 1) }
  if step.returns is some(thickness) { @add(thickness, 1) }
  if step.borrows is some(thickness) { @add(thickness, -1) }
}

// Returns the thickest that would stand in.
pub fn FreeShims.best_for(self, valve: Valve) -> Thickness? {
  claim if result is some(best) { @count(best) > 0 and can_stand_in(valve, best) }
  claim every thickness: Thickness {
    if @count(thickness) > 0 and can_stand_in(valve, thickness) {
      result is some(best) and thickness <= best
    }
  }

  @counts.keys().filter(thickness => @count(thickness) > 0 and can_stand_in(valve, thickness)).max()
}

pub spec fn has_borrowed(steps: [Step], place: Place) -> Bool {
  any step in steps { step.place == place and step.borrows is not none }
}

pub spec fn is_stand_in_for(steps: [Step], place: Place, stand_in: Thickness?) -> Bool {
  if stand_in is none { return not has_borrowed(steps, place) }
  any step in steps { step.place == place and step.borrows == stand_in }
}

// Returns the stand-in that one of these steps puts into the valve.
pub fn stand_in_for(steps: [Step], place: Place) -> Thickness? {
  claim is_stand_in_for(steps, place, result)

  steps.first_where(step => step.place == place and step.borrows is not none)?.borrows
}

pub spec fn last_shim(plan: Plan, steps: [Step], place: Place) -> Thickness? {
  if planned_shim(plan, place) is none {
    stand_in_for(steps, place)
  } else {
    planned_shim(plan, place)
  }
}

// Returns the shim that the steps put in for good, which is a stand-in if the valve has no size.
pub fn last_shim_at(plan: Plan, steps: [Step], place: Place) -> Thickness? {
  claim result == last_shim(plan, steps, place)

  new_shim_at(plan, place) else return stand_in_for(steps, place)
}

// Whether the valve was empty from the start and still is, and isn't simply to get a spare.
spec fn is_waiting(plan: Plan, done: [Step], index: Int) -> Bool {
  valve = plan.job.valves.get(index) else return false
  valve.is_empty
    and not (plan.choices[index] is :reuse(shim) and shim >= plan.job.valves.size)
    and every step in done { step.place != valve.place }
}

pub fn awaits_stand_in(plan: Plan, done: [Step], index: Size) -> Bool {
  claim result == is_waiting(plan, done, index)

  valve = plan.job.valves[index]
  gets_spare = plan.choices[index] is :reuse(shim) and shim >= plan.choices.size
  valve.is_empty and not gets_spare and not done.any(step => step.place == valve.place)
}

// Whether the step puts in a stand-in just if it would leave the valve empty and a free shim will
// do, and then the thickest of those.
pub spec fn borrows_rightly(plan: Plan, earlier: [Step], valve: Valve, step: Step) -> Bool {
  is_needed = plan.job.turns_camshaft and step.fitting is none
  (if step.borrows is some(borrowed) {
    is_needed and free_count(plan, earlier, borrowed) > 0 and can_stand_in(valve, borrowed)
  })
    and every thickness: Thickness {
      if is_needed and free_count(plan, earlier, thickness) > 0 and can_stand_in(valve, thickness) {
        step.borrows is some(borrowed) and thickness <= borrowed
      }
    }
}

// Whether no free shim would stand in for any valve that's still empty from the start.
pub spec fn leaves_none_waiting(plan: Plan, done: [Step]) -> Bool {
  every index, valve in plan.job.valves {
    if plan.job.turns_camshaft and is_waiting(plan, done, index) {
      every thickness: Thickness {
        not (free_count(plan, done, thickness) > 0 and can_stand_in(valve, thickness))
      }
    }
  }
}

// Each step borrows rightly, and none of the plan's own work is done, nor do the steps end, while
// an empty valve could have a stand-in.
pub spec fn uses_stand_ins_rightly(plan: Plan, steps: [Step]) -> Bool {
  (every at in 0..steps.size { is_right_next(plan, steps[..at], steps[at]) })
    and leaves_none_waiting(plan, steps)
}

pub spec fn is_right_next(plan: Plan, earlier: [Step], step: Step) -> Bool {
  (every valve in plan.job.valves {
    if valve.place == step.place { borrows_rightly(plan, earlier, valve, step) }
  }) and (step.only_borrows() or leaves_none_waiting(plan, earlier))
}

// Names each valve that stands empty while the camshaft is turned, for want of a stand-in. One that
// was empty is named even if a later step frees one, since the work until then turns the camshaft.
pub fn lacking_stand_ins(plan: Plan, steps: [Step]) -> List<Valve> {
  claim every valve in result { plan.job.turns_camshaft and plan.job.valves.has(valve) }
  claim every index, valve in plan.job.valves {
    is_left_empty = any step in steps { step.place == valve.place and step.goes_in() is none }
    is_kept_waiting = is_waiting(plan, steps, index) or any at, step in steps {
      not step.only_borrows() and is_waiting(plan, steps[..at], index)
    }

    result.has(valve) == (plan.job.turns_camshaft and (is_left_empty or is_kept_waiting))
  }

  if not plan.job.turns_camshaft { return [] }
  first_loans = steps[..(steps.find_where(step => not step.only_borrows()) else steps.size)]
  var lacking = List<Valve>()
  for index, valve in plan.job.valves {
    is_left_empty = steps.any(step => step.place == valve.place and step.goes_in() is none)
    if is_left_empty or awaits_stand_in(plan, first_loans, index) { lacking.push(valve) }
  }

  lacking
}

// Returns the positions of the spares that stand in at some step. Of several that are alike, only
// as many are borrowed as are needed at once.
pub fn borrowed_spares(plan: Plan, steps: [Step]) -> List<Int> {
  var borrowed = List<Int>(), returned = List<Thickness>()
  for step in steps {
    if step.returns is some(back) { returned.push(back) }
    thickness = step.borrows else continue
    if returned.find(thickness) is some(at) {
      _ = returned.remove(at)
      continue
    }

    // If there's none, it's a shim that has come out of the engine.
    for at, shim in plan.job.spares {
      if shim == Shim { thickness } and not borrowed.has(at) and not is_given(plan, at) {
        borrowed.push(at)
        break
      }
    }
  }

  borrowed
}
