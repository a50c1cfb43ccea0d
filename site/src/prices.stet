// Confirms that no choices are better than the search's, without trusting the search.
//
// Imagine a price on each shim on hand, where those that are left over are free. If every valve
// already has its cheapest option once it has to pay those prices, then no reshuffle can lower the
// total cost, since it would pay at most the same prices in all.
import ./costs { cheaper_is_no_worse, cost, tally, total_cost }
import ./jobs { Choice, Job, held_shim, holder_of, is_workable }

// No workable choices leave fewer valves unsolved, or then buy fewer shims, or then leave fewer
// valves empty, or then move fewer shims.
pub spec fn is_best(job: Job, choices: [Choice]) -> Bool {
  every other: List<Choice> {
    if is_workable(job, other) { tally(choices).is_no_worse_than(tally(other)) }
  }
}

// A valve is left empty only if it was empty, its shim is worn, or another valve gets it.
pub spec fn empties_only_for_cause(job: Job, choices: [Choice]) -> Bool {
  every valve in 0..min(choices.size, job.valves.size) {
    if choices[valve] == :no_size(false) {
      job.valves[valve].is_empty or job.valves[valve].shim.is_worn or choices.has(:reuse(valve))
    }
  }
}

pub fn confirm_best(job: Job, choices: [Choice]) -> Bool {
  proved require is_workable(job, choices)
  claim if result { is_best(job, choices) }
  claim if result { empties_only_for_cause(job, choices) }

  prices = find_prices(job, choices)
  if not are_fair(job, choices, prices) { return false }
  prove every other: List<Choice> {
    if is_workable(job, other) { tally(choices).is_no_worse_than(tally(other)) }
  } by {
    if is_workable(job, other) { nothing_is_better(job, choices, other, prices) }
  }

  prove every valve in 0..choices.size {
    if job.allows(valve, :no_size(true)) {
      outlay(job, prices, valve, choices[valve]) <= outlay(job, prices, valve, :no_size(true))
    }
  }

  true
}

fn price(prices: [Int], valve: Size, choice: Choice) -> Int {
  if held_shim(valve, choice) is some(shim) { prices[shim] } else { 0 }
}

// How much a valve would save by switching to `option`, at these prices.
fn saving(job: Job, prices: [Int], valve: Size, chosen: Choice, option: Choice) -> Int {
  cost(job, valve, chosen)
    + price(prices, valve, chosen)
    - cost(job, valve, option)
    - price(prices, valve, option)
}

// Raises each shim's price until no other valve would rather have it. If the choices are the
// cheapest, that settles within one round for each valve.
fn find_prices(job: Job, choices: [Choice]) -> List<Int> {
  options = List.filled_by(choices.size, valve => job.options(valve))
  var prices = List.filled(job.shim_count(), 0)
  for _ in 0..choices.size {
    before = copy prices
    for valve, chosen in choices {
      for option in options[valve] {
        shim = held_shim(valve, option) else continue
        prices[shim] += max(0, saving(job, prices, valve, chosen, option))
      }
    }

    if prices == before { break }
  }

  prices
}

fn are_fair(job: Job, choices: [Choice], prices: [Int]) -> Bool {
  proved require is_workable(job, choices)
  claim if result { is_fair(job, choices, prices) }

  if prices.size != job.shim_count() { return false }
  for shim, amount in prices {
    if amount < 0 or (amount > 0 and holder_of(choices, shim) is none) { return false }
  }

  for valve, chosen in choices {
    if would_switch(job, prices, valve, chosen) { return false }
  }

  true
}

fn would_switch(job: Job, prices: [Int], valve: Size, chosen: Choice) -> Bool {
  claim if not result { is_content(job, prices, valve, chosen) }

  options = job.options(valve)
  for at, option in options {
    invariant every seen in 0..at {
      outlay(job, prices, valve, chosen) <= outlay(job, prices, valve, options[seen])
    }

    if saving(job, prices, valve, chosen, option) > 0 { return true }
  }

  false
}

spec fn is_fair(job: Job, choices: [Choice], prices: [Int]) -> Bool {
  prices.size == job.shim_count()
    and (every shim in 0..prices.size {
      prices[shim] >= 0 and (prices[shim] == 0 or is_held(choices, choices.size, shim))
    })
    and (every valve in 0..choices.size { is_content(job, prices, valve, choices[valve]) })
}

spec fn is_content(job: Job, prices: [Int], valve: Size, chosen: Choice) -> Bool {
  every option: Choice {
    if job.allows(valve, option) {
      outlay(job, prices, valve, chosen) <= outlay(job, prices, valve, option)
    }
  }
}

spec fn outlay(job: Job, prices: [Int], valve: Size, choice: Choice) -> Int {
  shim = held_shim(valve, choice) else return cost(job, valve, choice)
  cost(job, valve, choice) + (prices.get(shim) else 0)
}

// Whether one of the first `count` valves holds this shim.
spec fn is_held(choices: [Choice], count: Int, shim: Int) -> Bool {
  any valve in 0..count { held_shim(valve, choices[valve]) == shim }
}

// The prices, with 0 for each shim that the first `count` valves have paid for.
spec fn unpaid(prices: [Int], choices: [Choice], count: Int) -> [Int] {
  require 0 <= count <= choices.size
  decreases count

  if count == 0 { return prices }
  rest = unpaid(prices, choices, count - 1)
  if held_shim(count - 1, choices[count - 1]) is some(shim) and shim < rest.size {
    rest.with_item_at(shim, 0)
  } else {
    rest
  }
}

proof fn what_is_unpaid(job: Job, prices: [Int], choices: [Choice], count: Int) {
  require is_workable(job, choices) and prices.size == job.shim_count()
  require 0 <= count <= choices.size
  claim unpaid(prices, choices, count).size == prices.size
  claim every shim in 0..prices.size {
    unpaid(prices, choices, count)[shim]
      == if is_held(choices, count, shim) { 0 } else { prices[shim] }
  }

  if count > 0 { what_is_unpaid(job, prices, choices, count - 1) }
}

// No valve gains by switching, so with the prices counted in, our first valves cost no more.
proof fn no_valve_gains(job: Job, ours: [Choice], other: [Choice], prices: [Int], count: Int) {
  require is_workable(job, ours) and is_workable(job, other) and is_fair(job, ours, prices)
  require 0 <= count <= ours.size
  claim total_cost(job, ours, count) - unpaid(prices, ours, count).sum()
    <= total_cost(job, other, count) - unpaid(prices, other, count).sum()

  if count > 0 {
    no_valve_gains(job, ours, other, prices, count - 1)
    prove outlay(job, prices, count - 1, ours[count - 1])
      <= outlay(job, prices, count - 1, other[count - 1])
    what_is_unpaid(job, prices, ours, count - 1)
    what_is_unpaid(job, prices, other, count - 1)
  }
}

proof fn nothing_is_better(job: Job, ours: [Choice], other: [Choice], prices: [Int]) {
  require is_workable(job, ours) and is_workable(job, other) and is_fair(job, ours, prices)
  claim tally(ours).is_no_worse_than(tally(other))

  no_valve_gains(job, ours, other, prices, ours.size)
  what_is_unpaid(job, prices, ours, ours.size)
  what_is_unpaid(job, prices, other, ours.size)

  // We pay every price there is, and the other choices can't pay more than that.
  prove unpaid(prices, ours, ours.size).sum() == 0
  prove unpaid(prices, other, ours.size).sum() >= 0
  cheaper_is_no_worse(job, ours, other)
}
