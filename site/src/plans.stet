// A plan gives each valve of a job its shim. The rules of the worksheet are the claims on Plan, so
// no code can make one that breaks them.
import ./costs { Tally, moves_with, tally }
import ./jobs { Choice, Job, is_workable, shares_no_shim }
import ./prices { confirm_best, empties_only_for_cause, is_best }
import ./search { cheapest_choices }

pub type Plan { pub readonly job: Job, pub readonly choices: List<Choice> }
  claim is_workable(@job, @choices)
  claim is_best(@job, @choices)
  claim empties_only_for_cause(@job, @choices)

// The search only proposes. Its answer is checked on every call.
pub fn Plan.new(job: Job) -> Plan {
  claim result.job == job

  checked_plan(job, cheapest_choices(job))
}

fn checked_plan(job: Job, choices: List<Choice>) -> Plan {
  claim result.job == job

  if not job.is_workable(choices) { panic("the search broke a rule") }
  if not confirm_best(job, choices) { panic("the search missed a better plan") }
  Plan { job, choices }
}

pub fn Plan.tally(self) -> Tally { tally(@choices) }

// These spell out what must never happen to the engine, without the helpers that the search uses.
pub proof fn no_shim_is_in_two_valves(plan: Plan, one: Size, other: Size, shim: Size) {
  require one < plan.choices.size and other < plan.choices.size and one != other
  require plan.choices[one] == :reuse(shim)
  claim plan.choices[other] != :reuse(shim)
  claim if shim == other { plan.choices[other] != :no_size(true) }
}

pub proof fn no_worn_shim_is_used(plan: Plan, valve: Size) {
  require valve < plan.choices.size

  spec on_hand = plan.job.valves.map(it => it.shim) + plan.job.spares
  claim if plan.choices[valve] is :reuse(shim) { shim < on_hand.size and not on_hand[shim].is_worn }
  claim if plan.choices[valve] is :no_size(true) { not on_hand[valve].is_worn }
}

pub proof fn no_shim_that_is_gone_is_used(plan: Plan, valve: Size) {
  require valve < plan.choices.size and plan.job.valves[valve].is_empty
  claim not plan.choices.has(:reuse(valve)) and plan.choices[valve] != :no_size(true)
}

pub proof fn no_gap_is_out_of_range(plan: Plan, valve: Size) {
  require valve < plan.choices.size

  spec on_hand = plan.job.valves.map(it => it.shim) + plan.job.spares
  spec measured = plan.job.valves[valve]
  spec space = measured.gap + measured.shim.thickness
  claim if plan.choices[valve] is :reuse(shim) {
    measured.range.min <= space - on_hand[shim].thickness <= measured.range.max
  }

  claim if plan.choices[valve] is :buy(size) {
    plan.job.sizes.has(size) and measured.range.min <= space - size <= measured.range.max
  }
}

pub proof fn no_sound_shim_is_given_up_under_the_cam(plan: Plan, valve: Size) {
  require plan.job.turns_camshaft
  require valve < plan.choices.size and plan.choices[valve] is :no_size(_)
  require not plan.job.valves[valve].is_empty and not plan.job.valves[valve].shim.is_worn
  claim plan.choices[valve] == :no_size(true) and not plan.choices.has(:reuse(valve))
}

// Whatever leaves fewer valves without a shim serves fewer or buys more. Moves are never the
// reason.
pub proof fn no_valve_is_emptied_to_save_moves(plan: Plan, other: List<Choice>) {
  require is_workable(plan.job, other)
  require other.count(it => it is :no_size(false)) < plan.choices.count(it => it is :no_size(false))
  claim other.count(it => it is :no_size(_)) > plan.choices.count(it => it is :no_size(_))
    or other.count(it => it is :buy(_)) > plan.choices.count(it => it is :buy(_))
}

// A valve goes without only if no size for sale fits it, and each sound shim that does is put to
// use in another, or has to stay where it is. It's never a valve that was fine.
pub proof fn no_valve_goes_without_needlessly(plan: Plan, valve: Size) {
  require valve < plan.choices.size and plan.choices[valve] is :no_size(_)

  spec measured = plan.job.valves[valve]
  claim every size in plan.job.sizes { not measured.accepts(size) } by {
    is_taken(plan, valve, :buy(size))
  }

  claim every shim in 0..plan.job.shim_count() {
    if plan.job.allows(valve, :reuse(shim)) {
      plan.choices.has(:reuse(shim)) or (shim != valve and has_to_stay(plan, shim))
    }
  }

  claim measured.is_empty or measured.shim.is_worn or not measured.range.has(measured.gap) by {
    if plan.choices.find(:reuse(valve)) is some(taker) { was_not_fine(plan, valve, taker) }
  }
}

spec fn has_to_stay(plan: Plan, shim: Int) -> Bool {
  plan.job.turns_camshaft and plan.choices.get(shim) == :no_size(true)
}

// If a shim that fits were free, or only sat in a valve with no size, one more could be served.
proof fn is_taken(plan: Plan, valve: Size, option: Choice) {
  require valve < plan.choices.size and plan.choices[valve] is :no_size(_)
  require option is not :no_size(_)
  claim if plan.job.allows(valve, option) {
    option is :reuse(shim)
      and (plan.choices.has(option) or (shim != valve and has_to_stay(plan, shim)))
  }

  spec freed = if option is :reuse(shim) and plan.choices.get(shim) == :no_size(true) {
    plan.choices.with_item_at(shim, :no_size(false))
  } else {
    plan.choices[..]
  }

  spec better = freed.with_item_at(valve, option)
  prove tally(better).unsolved < tally(plan.choices).unsolved
}

// If the valve could have kept its shim, the one that takes it could go without and save a move.
proof fn was_not_fine(plan: Plan, valve: Size, taker: Size) {
  require valve < plan.choices.size and plan.choices[valve] is :no_size(_)
  require taker < plan.choices.size and plan.choices[taker] == :reuse(valve)
  claim not plan.job.allows(valve, :reuse(valve))

  spec freed = plan.choices.with_item_at(taker, :no_size(false))
  moves_with(plan.choices, taker, :no_size(false))
  moves_with(freed, valve, :reuse(valve))

  // That would beat the plan, so it must break a rule.
  prove not is_workable(plan.job, freed.with_item_at(valve, :reuse(valve)))
}
