import ./helpers { job_of, sound, worn }

test "a loose valve needs a thicker shim, and a tight one a thinner" {
  job = job_of([(260, sound(2500)), (100, sound(2500))])
  expect job.valves[0].window() == (2560, 2610)
  expect job.valves[1].window() == (2400, 2450)
  expect job.valves[0].gap_with(2600) == 160
}

test "both ends of the range are allowed, and not a micrometer more" {
  job = job_of([(260, sound(2500))], sizes: [2559, 2560, 2610, 2611])
  expect job.options(0) == [:buy(2560), :buy(2610), :no_size(true), :no_size(false)]
}

test "a worn shim is no option, even where it sits now" {
  job = job_of([(170, worn(2500))], spares: [worn(2500), sound(2500)])
  expect job.options(0) == [:reuse(2), :no_size(false)]
}

test "two valves can buy the same size, but can't share a shim" {
  job = job_of([(170, worn(2500)), (170, worn(2500))], spares: [sound(2500)], sizes: [2500])
  expect job.is_workable([:buy(2500), :buy(2500)])
  expect job.is_workable([:reuse(2), :no_size(false)])
  expect not job.is_workable([:reuse(2), :reuse(2)])
  expect not job.is_workable([:reuse(2), :buy(2510)])
  expect not job.is_workable([:reuse(2)])
}

test "a valve that has no size can't both keep its shim and give it away" {
  job = job_of([(260, sound(2500)), (170, worn(2500))])
  expect job.is_workable([:no_size(false), :reuse(0)])
  expect not job.is_workable([:no_size(true), :reuse(0)])
}

test "the shim that's gone from an empty valve is no option, unless it's among the spares" {
  job = job_of([(170, sound(2500)), (120, sound(2550))], spares: [sound(2500)], empty: [0])
  expect job.options(0) == [:reuse(2), :no_size(false)]
  expect job.options(1) == [:reuse(2), :no_size(true), :no_size(false)]
}
