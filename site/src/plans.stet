// A plan gives each valve of a job its shim. The rules of the worksheet are the claims on Plan, so
// no code can make one that breaks them.
import ./costs { Tally, tally }
import ./jobs { Choice, Job, is_workable, shares_no_shim }
import ./prices { confirm_best, is_best }
import ./search { cheapest_choices }

pub type Plan { pub readonly job: Job, pub readonly choices: List<Choice> }
  claim is_workable(@job, @choices)
  claim is_best(@job, @choices)

// The search only proposes. Its answer is checked on every call.
pub fn Plan.new(job: Job) -> Plan {
  claim result.job == job

  choices = cheapest_choices(job)
  if not job.is_workable(choices) { panic("the search broke a rule") }
  if not confirm_best(job, choices) { panic("the search missed a better plan") }
  Plan { job, choices }
}

pub fn Plan.tally(self) -> Tally { tally(@choices) }

// These spell out what must never happen to the engine, without the helpers that the search uses.
pub proof fn no_shim_is_in_two_valves(plan: Plan, one: Size, other: Size, shim: Size) {
  require one < plan.choices.size and other < plan.choices.size and one != other
  require plan.choices[one] == :reuse(shim)
  claim plan.choices[other] != :reuse(shim)
  claim if shim == other { plan.choices[other] != :no_size(true) }
}

pub proof fn no_worn_shim_is_used(plan: Plan, valve: Size) {
  require valve < plan.choices.size

  spec on_hand = plan.job.valves.map(it => it.shim) + plan.job.spares
  claim if plan.choices[valve] is :reuse(shim) { shim < on_hand.size and not on_hand[shim].is_worn }
  claim if plan.choices[valve] is :no_size(true) { not on_hand[valve].is_worn }
}

pub proof fn no_gap_is_out_of_range(plan: Plan, valve: Size) {
  require valve < plan.choices.size

  spec on_hand = plan.job.valves.map(it => it.shim) + plan.job.spares
  spec measured = plan.job.valves[valve]
  spec space = measured.gap + measured.shim.thickness
  claim if plan.choices[valve] is :reuse(shim) {
    measured.range.min <= space - on_hand[shim].thickness <= measured.range.max
  }

  claim if plan.choices[valve] is :buy(size) {
    plan.job.sizes.has(size) and measured.range.min <= space - size <= measured.range.max
  }
}
