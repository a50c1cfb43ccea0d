// The swap order as a person reads it: numbered steps, in runs that each start with a free shim.
// order.stet says why each comes when it does.
import json { Json }
import ./head { Place }
import ./lengths { Thickness }
import ./operations { Operation, can_do, next_operation }
import ./order {
  Heading, Reason, empty_valve_to_lend_to, heading_for, rank_of, rings_that_wait_in_vain,
}
import ./outcomes {
  Destination, Fitting, Source, destination_of, is_planned_destination, is_planned_fitting, outcome,
  planned_shim,
}
import ./plans { Plan }
import ./stand_ins {
  FreeShims, borrows_rightly, counts_the_free, has_borrowed, is_right_next, is_stand_in_for,
  leaves_none_waiting, stand_in_for, uses_stand_ins_rightly,
}

part proofs/instructions

pub data Removal { thickness: Thickness, destination: Destination, is_stand_in: Bool }

// `removal` and `fitting` are the plan's own work. Where that leaves the valve empty, a step may
// borrow a stand-in from the spares, and the one that fills the valve returns it.
pub data Step {
  number: Int,
  place: Place,
  removal: Removal?,
  fitting: Fitting?,
  borrows: Thickness?,
  returns: Thickness?,
}

pub fn Step.goes_in(self) -> Thickness? {
  if @fitting is some(fitting) { fitting.thickness } else { @borrows }
}

pub fn Step.only_borrows(self) -> Bool { @removal is none and @fitting is none }

pub data Run { heading: Heading, steps: List<Step> }

spec fn all_steps(runs: [Run]) -> [Step] { runs.flat_map(run => run.steps) }

pub fn steps_in(runs: [Run]) -> List<Step> {
  claim result == all_steps(runs)

  runs.flat_map(run => run.steps)
}

// What a step does to the engine and the drawer. A tick is kept as this, and not as the step's
// number, so that it never moves to another step when the plan changes. Only a tick that an earlier
// version saved has no `route`.
pub data Change {
  place: Place,
  taken_out: Thickness?,
  put_in: Thickness?,
  route: Route? = none,
  borrows: Thickness? = none,
  returns: Thickness? = none,
}

pub Change is Json

// Where the new shim comes from, and whether the old one is thrown away. A sound one lies on the
// bench once it's out, whichever valve it's meant for.
pub data Route { source: Source?, discards: Bool }
pub Route is Json

pub fn Step.change(self) -> Change {
  claim result.place == @place and result.put_in == @fitting?.thickness
  claim result.borrows == @borrows

  route = Route { source: @fitting?.source, discards: @removal?.destination == :scrap }
  Change {
    place: @place,
    taken_out: @removal?.thickness,
    put_in: @fitting?.thickness,
    route,
    borrows: @borrows,
    returns: @returns,
  }
}

pub spec fn empties(steps: [Step], place: Place) -> Bool {
  any step in steps { step.place == place and step.removal is not none }
}

pub spec fn fills(steps: [Step], place: Place) -> Bool {
  any step in steps { step.place == place and step.fitting is not none }
}

// Whether the step is about this valve, and names its shim, where the plan wants that, and the shim
// that the plan gives it instead.
pub spec fn is_true_of(plan: Plan, index: Size, step: Step) -> Bool {
  valve = plan.job.valves.get(index) else return false
  step.place == valve.place
    and (step.removal is not none or step.fitting is not none or step.borrows is not none)
    and plan.choices[index] != :reuse(index)
    and plan.choices[index] != :no_size(true)
    and (if step.removal is some(removal) {
      not valve.is_empty
        and removal.thickness == valve.shim.thickness
        and removal.is_stand_in == valve.has_stand_in
        and is_planned_destination(plan, index, removal.destination)
    })
    and (if step.fitting is some(fitting) { is_planned_fitting(plan, index, fitting) })
}

spec fn starts_empty(plan: Plan, place: Place) -> Bool {
  any valve in plan.job.valves { valve.place == place and valve.is_empty }
}

// A shim comes out only once. One goes in only once, into an empty valve, and not while it's still
// in another. A stand-in goes only into a valve that would be empty, and is out before its shim
// goes in.
pub spec fn can_follow(plan: Plan, earlier: [Step], step: Step) -> Bool {
  is_empty = starts_empty(plan, step.place) or empties(earlier, step.place)
  (step.removal is none) == is_empty
    and not fills(earlier, step.place)
    and is_stand_in_for(earlier, step.place, step.returns)
    and (step.borrows is none or (step.fitting is none and step.returns is none))
    and (if step.fitting?.source is some(:valve(donor)) { empties(earlier, donor) })
}

// Whether these steps can be followed from the top, and do nothing but what the plan says.
spec fn keeps_to(plan: Plan, steps: [Step]) -> Bool {
  (every at, step in steps {
    step.number == at + 1 and can_follow(plan, steps[..at], step)
  })
    and (every step in steps {
      any index in 0..plan.choices.size { is_true_of(plan, index, step) }
    })
}

// Whether a person who follows these steps, from the top, carries out just the plan.
pub spec fn is_swap_order(plan: Plan, steps: [Step]) -> Bool {
  keeps_to(plan, steps)
    and (every index, choice in plan.choices {
      (choice == :reuse(index)
          or choice == :no_size(true)
          or plan.job.valves[index].is_empty
          or empties(steps, plan.job.valves[index].place))
        and (choice == :reuse(index)
          or choice is :no_size(_)
          or fills(steps, plan.job.valves[index].place))
    })
}

// A shim that has to be bought is never asked for under another heading.
spec fn buys_only_under_its_heading(runs: [Run]) -> Bool {
  every run in runs {
    every step in run.steps {
      if step.fitting?.source == :shop { run.heading == :new_shims }
    }
  }
}

pub fn steps_of(plan: Plan) -> List<Step> { steps_in(runs_of(plan)) }

pub fn runs_of(plan: Plan) -> List<Run> {
  claim is_swap_order(plan, all_steps(result))
  claim uses_stand_ins_rightly(plan, all_steps(result))
  claim buys_only_under_its_heading(result)

  trial = runs_with(plan, [])
  need_not_wait = rings_that_wait_in_vain(plan, trial)
  if need_not_wait.is_empty() { trial } else { runs_with(plan, need_not_wait) }
}

fn runs_with(plan: Plan, need_not_wait: [Place]) -> List<Run> {
  claim is_swap_order(plan, all_steps(result))
  claim uses_stand_ins_rightly(plan, all_steps(result))
  claim buys_only_under_its_heading(result)

  empty = plan.job.empty_valves()
  var operations = List<Operation>(), done = List<Step>(), runs = List<Run>()
  var free = FreeShims(plan)
  loop {
    invariant all_steps(runs) == done and buys_only_under_its_heading(runs)

    // Each step so far was right in its turn, and `operations` and `free` have kept up with them.
    invariant is_right_so_far(plan, done) and is_same_work(plan, operations, done)
    invariant counts_the_free(free, plan, done)

    var reason = Reason.lends_to_empty
    step = if loan_to_empty(plan, done, free) is some(loan) {
      loan
    } else {
      operation = next_operation(plan.choices, empty, operations, it => {
        rank_of(plan, done, free, need_not_wait, it).sort_key()
      }) else break

      reason = rank_of(plan, done, free, need_not_wait, operation).reason
      next = step_for(plan, done, free, operation)
      proof spelled_out_comes_next(plan, operations, done, operation, next)
      operations.push(operation)
      next
    }

    proof one_more_step(plan, done, step)
    free.follow(step)
    done.push(step)
    add_to_runs(edit runs, reason, step)
  }

  runs
}

fn add_to_runs(edit runs: List<Run>, reason: Reason, step: Step) {
  proved require buys_only_under_its_heading(runs)
  proved require step.fitting?.source != :shop or reason == :from_shop
  claim buys_only_under_its_heading(runs)
  claim all_steps(runs) == all_steps(old runs) + [step]

  if reason == :passes_on and edit runs.last() is some(run) {
    run.steps.push(step)
    return
  }

  runs.push(Run { heading: heading_for(reason, runs.last()?.heading), steps: [step] })
}

// Returns a step that gives a stand-in to a valve that's already empty, if one can have it now.
fn loan_to_empty(plan: Plan, done: [Step], free: FreeShims) -> Step? {
  proved require counts_the_free(free, plan, done)
  claim if result is none { leaves_none_waiting(plan, done) }
  claim if result is some(loan) {
    comes_next(plan, done, loan) and loan.only_borrows() and starts_empty(plan, loan.place)
  }

  valve = try empty_valve_to_lend_to(plan, done, free)
  Step {
    number: done.size + 1,
    place: valve.place,
    removal: none,
    fitting: none,
    borrows: free.best_for(valve),
    returns: none,
  }
}

fn step_for(plan: Plan, done: [Step], free: FreeShims, operation: Operation) -> Step {
  proved require counts_the_free(free, plan, done)
  claim spells_out(plan, done, operation, result)

  valve = plan.job.valves[operation.valve]
  removal = Removal {
    thickness: valve.shim.thickness,
    destination: destination_of(plan, operation.valve),
    is_stand_in: valve.has_stand_in,
  }

  Step {
    number: done.size + 1,
    place: valve.place,
    removal: if operation.takes_out() { removal } else { none },
    fitting: if operation.puts_in() and outcome(plan, operation.valve) is :gets(fitting) {
      fitting
    } else {
      none
    },
    borrows: if plan.job.turns_camshaft and not operation.puts_in() {
      free.best_for(valve)
    } else {
      none
    },
    returns: stand_in_for(done, valve.place),
  }
}

// A tick belongs to one step alone.
pub proof fn ticks_tell_steps_apart(plan: Plan, steps: [Step], earlier: Size, later: Size) {
  require is_swap_order(plan, steps) and earlier < later < steps.size
  claim steps[earlier].change() != steps[later].change()
}

// However the plan changes, a tick never passes to a step that does anything else with a shim.
pub proof fn a_tick_keeps_its_meaning(ticked: Step, step: Step) {
  require step.change() == ticked.change()
  claim step.place == ticked.place
  claim step.removal?.thickness == ticked.removal?.thickness
  claim (step.removal?.destination == :scrap) == (ticked.removal?.destination == :scrap)
  claim step.fitting?.thickness == ticked.fitting?.thickness
  claim step.fitting?.source == ticked.fitting?.source
  claim step.borrows == ticked.borrows and step.returns == ticked.returns
}

// The steps put in just the shim that the table for measuring again shows as a valve's new one.
pub proof fn puts_in_the_new_shim(plan: Plan, steps: [Step], place: Place) {
  require is_swap_order(plan, steps)
  claim fills(steps, place) == (planned_shim(plan, place) is not none)
  claim every step in steps {
    if step.place == place and step.fitting is some(fitting) {
      planned_shim(plan, place) == fitting.thickness
    }
  }
}
