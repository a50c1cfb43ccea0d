import ./helpers { SmallJob, job_of, sound, worn }
import ./instructions { steps_of }
import ./jobs { Job }
import ./lengths { Gap }

fn borrowed(job: Job) -> List<Thickness> { steps_of(Plan(job)).filter_map(step => step.borrows) }

test "a stand-in leaves from 0.05 to 1.00 mm, ends included" {
  (spare, will_do) = each((1669, false), (1670, true), (2620, true), (2621, false))
  job = job_of([(170, worn(2500))], spares: [sound(spare)], turns_camshaft: true)
  expect borrowed(job).size == Int(will_do)
}

test "a spare that the plan gives to a valve doesn't stand in" {
  valves: List<(Gap, Shim)> = [(170, sound(2500)), (170, worn(2300))]
  expect borrowed(job_of(valves, spares: [sound(2300)], empty: [0], turns_camshaft: true)) == []
}

test "no valve takes the only stand-in of another while it has a choice" {
  valves: List<(Gap, Shim)> = [(170, worn(2500)), (170, worn(2900))]
  empty = each(List<Int>(), [0, 1])
  job = job_of(valves, spares: [sound(2000), sound(2600)], empty: empty, turns_camshaft: true)
  expect borrowed(job) == [2600, 2000]
}

test "of spares that are alike, only those that stand in at once are borrowed" {
  // The third valve gets a spare. The others trade in two rings, unless the first pair is empty.
  valves: List<(Gap, Shim)> = [
    (270, sound(2500)), (70, sound(2600)), (170, worn(2000)), (270, sound(2700)), (70, sound(2800)),
  ]
  (empty, count) = each((List<Int>(), 1), ([0, 1], 2))
  job = job_of(
    valves,
    spares: List.filled(3, sound(2000)),
    sizes: [2500, 2600],
    empty: empty,
    turns_camshaft: true,
  )
  plan = Plan(job)
  found = borrowed_spares(plan, steps_of(plan))
  expect found.size == count
  expect found.all(at => not plan.choices.has(:reuse(5 + at)))
}

test "no stand-in is asked for that's thinner than a shim can be" {
  expect stand_in_window(job_of([(170, worn(500))]).valves[0]) == (100, 620)
}

// Follows the steps with real shims. It shares no rule with the code that orders them.
test "the steps keep the rules for stand-ins" (small: SmallJob) {
  job = SmallJob { ..small, spares: small.spares.first_items(each(0, 1, 3)) }.job(
    16,
    turns_camshaft: true,
  )
  plan = Plan(job)
  steps = steps_of(plan)
  var free = job.spares.filter(shim => not shim.is_worn).map(shim => shim.thickness)
  for step in steps {
    if step.fitting is some(it) and it.source == :spares {
      _ = free.remove(free.find(it.thickness) else panic("there's no such spare"))
    }
  }

  var empty = job.valves.filter(valve => valve.is_empty), standing = Map<Place, Thickness>()
  var has_shopped = false, stuck = List<Valve>()
  for step in steps {
    valve = job.valves.first_where(it => it.place == step.place) else panic("it's not planned")
    gets_spare = steps.filter(it => it.fitting?.source == :spares).map(it => it.place)
    if not empty.has(valve) {
      expect empty.all(it => fitting_in(free, it) is none and not gets_spare.has(it.place))
    }

    expect step.returns == standing.swap_remove(step.place)
    if step.returns is some(thickness) { free.push(thickness) }
    if step.removal is some(it) and it.destination == :spares { free.push(it.thickness) }
    empty.retain(it => it != valve)
    has_shopped = has_shopped or step.fitting?.source == :shop
    expect step.borrows == if step.fitting is none { fitting_in(free, valve) } else { none }
    if step.borrows is some(thickness) {
      standing[step.place] = free.remove(free.find(thickness) else panic("it's not free"))
    } else if step.fitting is none {
      empty.push(valve)

      // A ring with no stand-in doesn't wait for the new shims, and none turns up for it later.
      if step.removal?.destination != :scrap {
        expect not has_shopped
        stuck.push(valve)
      }
    }
  }

  expect (empty + stuck).all(it => fitting_in(free, it) is none)
  expect steps.count(step => step.fitting is not none) == plan.tally().moves
  expect empty.size + standing.size == plan.tally().left_empty
  expect steps.map(step => step.removal?.destination == :scrap and step.fitting is none).is_sorted()
}

fn fitting_in(free: [Thickness], valve: Valve) -> Thickness? {
  free.filter(it => 50 <= valve.gap + valve.shim.thickness - it <= 1000).max()
}
