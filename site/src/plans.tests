import random
import ./helpers { SmallJob, job_of, sound }
import ./jobs { Shim }
import ./lengths { Gap, Thickness }

test "the search's answer always passes its checks" (small: SmallJob) {
  job = small.job(72)
  expect Plan(job).choices.size == job.valves.size
}

test "choices that are workable but wasteful aren't confirmed" {
  job = job_of([(270, sound(2500)), (70, sound(2600))], sizes: [2500, 2600])
  expect confirm_best(job, [:reuse(1), :reuse(0)])
  expect not confirm_best(job, [:buy(2600), :reuse(0)])
  expect not confirm_best(job, [:no_size(true), :buy(2500)])
}

test "the largest head is planned, with a full drawer of spares" {
  var dice = random.new(each(1, 2, 3))
  valves: List<(Gap, Shim)> =
    List.filled_by(72, _ => (dice.below(400), sound(2000 + 10 * dice.below(100))))
  spares = List.filled_by(each(0, 300), _ => sound(2000 + 10 * dice.below(100)))
  sizes: List<Thickness> = List.filled_by(10, index => 2000 + 100 * index)
  expect Plan(job_of(valves, spares: spares, sizes: sizes)).choices.size == 72
}
