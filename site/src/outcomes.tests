import ./helpers { SmallJob, job_of, sound, worn }

test "each valve is told where its shim comes from, and what gap that gives" {
  job = job_of(
    [(160, sound(2200)), (270, sound(2500)), (80, sound(2600)), (190, worn(2900))],
    spares: [sound(2400), sound(2510)],
    sizes: [2925],
  )
  plan = Plan(job)
  expect outcome(plan, 0) == :keeps
  expect outcome(plan, 1)
    == :gets(Fitting { thickness: 2600, source: :valve(job.valves[2].place), gap: 170 })
  expect outcome(plan, 2) == :gets(Fitting { thickness: 2510, source: :spares, gap: 170 })
  expect outcome(plan, 3) == :gets(Fitting { thickness: 2925, source: :shop, gap: 165 })
}

test "a shortage says whether another valve has the only shim that fits" {
  job = job_of([(170, sound(2600)), (270, sound(2500)), (170, worn(3000))])
  expect shortages(Plan(job)) == [
    Shortage { valve: job.valves[1], is_contested: true, is_left_empty: false },
    Shortage { valve: job.valves[2], is_contested: false, is_left_empty: true },
  ]
}

test "a shim that's gone isn't said to be needed elsewhere" {
  job = job_of([(170, sound(2600)), (270, sound(2500))], empty: [0])
  expect shortages(Plan(job)) == [
    Shortage { valve: job.valves[0], is_contested: false, is_left_empty: true },
    Shortage { valve: job.valves[1], is_contested: false, is_left_empty: false },
  ]
}

test "the shopping list has a line for each size, thinnest first" {
  job = job_of([(170, worn(2600)), (170, worn(2500)), (170, worn(2600))], sizes: [2600, 2500])
  expect shopping_list(Plan(job)) == [
    Purchase { size: 2500, valves: [job.valves[1]] },
    Purchase { size: 2600, valves: [job.valves[0], job.valves[2]] },
  ]
}

test "the shopping list has just what the plan buys" (small: SmallJob) {
  plan = Plan(small.job(16))
  list = shopping_list(plan)
  expect list.sum(purchase => purchase.valves.size) == plan.tally().purchases
  for purchase in list {
    expect purchase.valves.size == plan.choices.count(it => it == :buy(purchase.size))
    (thinnest, thickest) = purchase.window()
    for thickness in [thinnest - 1, thinnest, purchase.size, thickest, thickest + 1] {
      fits_all = purchase.valves.all(it => 150 <= it.gap + it.shim.thickness - thickness <= 200)
      expect fits_all == (thinnest <= thickness <= thickest)
    }

    for valve in purchase.valves {
      expect outcome_at(plan, valve.place) is some(:gets(fitting))
        and (fitting.source, fitting.thickness) == (:shop, purchase.size)
    }
  }
}
