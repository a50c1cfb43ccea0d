import random
import ./helpers { SmallJob, job_of, sound }
import ./jobs { Shim }
import ./lengths { Gap, Thickness }

test "the search's answer always passes its checks" (small: SmallJob) {
  job = small.job(72, turns_camshaft: each(false, true))
  expect Plan(job).choices.size == job.valves.size
}

test "choices that are workable but wasteful aren't confirmed" {
  job = job_of([(270, sound(2500)), (70, sound(2600))], sizes: [2500, 2600])
  expect confirm_best(job, [:reuse(1), :reuse(0)])
  expect not confirm_best(job, [:buy(2600), :reuse(0)])
  expect not confirm_best(job, [:no_size(true), :buy(2500)])
}

test "the largest head is planned, with a full drawer of spares" {
  var dice = random.new(each(1, 2, 3))
  valves: List<(Gap, Shim)> =
    List.filled_by(72, _ => (dice.below(400), sound(2000 + 10 * dice.below(100))))
  spares = List.filled_by(each(0, 300), _ => sound(2000 + 10 * dice.below(100)))
  sizes: List<Thickness> = List.filled_by(10, index => 2000 + 100 * index)
  expect Plan(job_of(valves, spares: spares, sizes: sizes)).choices.size == 72
}

fn drawn_shim(edit rng: random.Rng, spread: Int) -> Shim {
  Shim { thickness: Thickness(2000 + rng.below(spread)), is_worn: rng.below(5) == 0 }
}

test "the search passes its checks on the largest head, with scarce shims or many alike" {
  (seed, spread) = (each(0..8), each(5, 200, 2000))
  var rng = random.new(seed)
  var valves = List<(Gap, Shim)>(), spares = List<Shim>(), sizes = List<Thickness>()
  for _ in 0..72 {
    valves.push((Gap(rng.below(350)), drawn_shim(edit rng, spread)))
  }

  for _ in 0..4 * seed { spares.push(drawn_shim(edit rng, spread)) }
  for _ in 0..seed { sizes.push(drawn_shim(edit rng, spread).thickness) }
  empty = List.filled_by(each(0, 12), _ => Int(rng.below(72)))
  job = job_of(
    valves,
    spares: spares,
    sizes: sizes,
    empty: empty,
    turns_camshaft: each(false, true),
  )
  expect Plan(job).choices.size == 72
}
