import ./costs { Tally, tally }
import ./helpers { SmallJob, job_of, sound, worn }
import ./jobs { Shim }
import ./lengths { Gap }

test "two valves trade shims rather than buy any" {
  job = job_of([(270, sound(2500)), (70, sound(2600))], sizes: [2500, 2600])
  expect cheapest_choices(job) == [:reuse(1), :reuse(0)]
}

test "a valve that's in range gives up its shim to save a purchase" {
  job = job_of([(270, sound(2460)), (160, sound(2560))], spares: [sound(2520)], sizes: [2550])
  expect cheapest_choices(job) == [:reuse(1), :reuse(2)]
}

test "a valve at the edge of its range isn't moved just to center it" {
  job = job_of([(200, sound(2500))], spares: [sound(2525)])
  expect cheapest_choices(job) == [:reuse(0)]
}

test "a scarce spare goes to the valve that can't buy its size" {
  job = job_of([(260, sound(2300)), (300, sound(2300))], spares: [sound(2400)], sizes: [2370])
  expect cheapest_choices(job) == [:buy(2370), :reuse(2)]
}

test "of the sizes that fit, the one nearest the middle of the range is bought" {
  job = job_of([(260, sound(2500))], sizes: [2560, 2580, 2600])
  expect cheapest_choices(job) == [:buy(2580)]
}

test "a valve that has no size gives up its shim only if that helps" {
  valves: List<(Gap, Shim)> = [(400, sound(2500)), (175, worn(2500))]
  expect cheapest_choices(job_of(valves, sizes: [2500])) == [:no_size(false), :reuse(0)]
  expect cheapest_choices(job_of(valves, spares: [sound(2520)])) == [:no_size(true), :reuse(2)]
}

test "of two valves that need the same spare, the empty one gets it" {
  empty = each(0, 1)
  job = job_of([(270, sound(2500)), (270, sound(2500))], spares: [sound(2600)], empty: [empty])
  expect cheapest_choices(job)[empty] == :reuse(2)
}

test "a job with no valves has no choices" {
  expect cheapest_choices(job_of([], spares: [sound(2500)])).is_empty()
}

const ruled_out = 1000

// Tries every way to serve the valves from `valve` on, and returns the least counts of unsolved
// valves, purchases, empty valves and moves. It shares no rule with the planner.
fn best_by_trial(job: Job, valve: Size, taken: List<Int>) -> (Int, Int, Int, Int) {
  current = job.valves.get(valve) else return (0, 0, 0, 0)
  space = current.gap + current.shim.thickness
  (unsolved, purchases, left_empty, moves) = best_by_trial(job, valve + 1, taken)
  var best = (unsolved + 1, purchases, left_empty + 1, moves)
  if job.turns_camshaft and not current.is_empty and not current.shim.is_worn {
    best.0 += ruled_out
  }

  if job.sizes.any(size => 150 <= space - size <= 200) {
    best = (unsolved, purchases + 1, left_empty, moves + 1)
  }

  for number, shim in job.valves.map(it => it.shim) + job.spares {
    fits = 150 <= space - shim.thickness <= 200
    if job.valves.get(number)?.is_empty == true { continue }
    if shim.is_worn or taken.has(number) or not (fits or number == valve) { continue }
    rest = best_by_trial(job, valve + 1, taken + [number])
    with_shim = (rest.0 + Int(not fits), rest.1, rest.2, rest.3 + Int(number != valve))
    if with_shim < best { best = with_shim }
  }

  best
}

test "the search does as well as trying everything" (small: SmallJob) {
  job = small.job(6, turns_camshaft: each(false, true))
  choices = cheapest_choices(job)
  (unsolved, purchases, left_empty, moves) = best_by_trial(job, 0, [])
  expect job.is_workable(choices)
  expect tally(choices) == Tally { unsolved, purchases, left_empty, moves }
}

test "a valve that was fine is never left without a size" (small: SmallJob) {
  job = small.job(12, turns_camshaft: each(false, true))
  for index, choice in cheapest_choices(job) {
    valve = job.valves[index]
    if 150 <= valve.gap <= 200 and not valve.shim.is_worn and not valve.is_empty {
      expect choice is not :no_size(_)
    }
  }
}

test "one purchase is saved even if every valve of the largest head has to move" {
  // Each valve is just in range, and could also take the next one's shim.
  var valves: List<(Gap, Shim)> = List.filled_by(72, index => (200, sound(2000 + 50 * index)))
  valves[0].0 = 210
  job = job_of(valves, spares: [sound(2000 + 50 * 72)], sizes: [2030])
  expect tally(cheapest_choices(job))
    == Tally { unsolved: 0, purchases: 0, left_empty: 0, moves: 72 }
}

test "no valve is left empty, even if that takes a move for every other valve of the largest head" {
  // The first valve needs the next one's shim, and so on up to the spare, or else that of the last
  // valve, which has no size.
  var valves: List<(Gap, Shim)> = List.filled_by(71, index => (200, sound(2000 + 50 * index)))
  valves[0].0 = 210
  valves.push((100, sound(2030)))
  job = job_of(valves, spares: [sound(2000 + 50 * 71)])
  expect tally(cheapest_choices(job))
    == Tally { unsolved: 1, purchases: 0, left_empty: 0, moves: 71 }
}

test "one more valve is served, even if that takes a purchase and a move for every other" {
  // Only the last valve can buy a size, and each of the others can take the next one's shim.
  var valves: List<(Gap, Shim)> = List.filled_by(72, index => (200, sound(2000 + 50 * index)))
  valves[0].0 = 210
  job = job_of(valves, sizes: [2000 + 50 * 72])
  expect tally(cheapest_choices(job))
    == Tally { unsolved: 0, purchases: 1, left_empty: 0, moves: 72 }
}

test "under a turning camshaft, no valve gives up its only shim, even to serve all the others" {
  // Each valve needs the next one's shim, and nothing fits the last.
  valves: List<(Gap, Shim)> = List.filled_by(72, index => (210, sound(2000 + 50 * index)))
  expect tally(cheapest_choices(job_of(valves)))
    == Tally { unsolved: 1, purchases: 0, left_empty: 1, moves: 71 }
  expect cheapest_choices(job_of(valves, turns_camshaft: true)).all(it => it == :no_size(true))
}

test "turning the camshaft changes no plan that takes no valve's only shim" (small: SmallJob) {
  (still, turning) = (small.job(16), small.job(16, turns_camshaft: true))
  usual = cheapest_choices(still)
  expect (cheapest_choices(turning) == usual) == turning.is_workable(usual)
}
