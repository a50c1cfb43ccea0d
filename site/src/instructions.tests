import ./helpers { SmallJob }

test "each run is what its heading says, and leaves no valve empty without warning" (
  small: SmallJob,
) {
  job = small.job(16)
  empty = job.valves.filter(valve => valve.is_empty).map(valve => valve.place)
  runs = runs_of(Plan(job))
  for run in runs {
    first = run.steps[0]
    expect match run.heading {
      :spare => first.fitting?.source == :spares
      :new_shims => first.fitting?.source == :shop
      :ring =>
        first.fitting is none and run.steps.size > 1 and run.steps.last()?.place == first.place
      :left_empty => first.fitting is none
      else => false
    }

    // Each step takes the shim that the one before it set free.
    for at in 1..run.steps.size {
      expect run.steps[at].fitting?.source == :valve(run.steps[at - 1].place)
    }

    emptied = run.steps.count(step => step.removal is not none or empty.has(step.place))
    filled = run.steps.count(step => step.fitting is not none)
    expect emptied - filled == if run.heading == :left_empty { 1 } else { 0 }
  }

  expect runs.map(run => Int(run.heading)).is_sorted()
}
