part of instructions

spec fn is_right_so_far(plan: Plan, done: [Step]) -> Bool {
  keeps_to(plan, done) and every at in 0..done.size { is_right_next(plan, done[..at], done[at]) }
}

spec fn comes_next(plan: Plan, done: [Step], step: Step) -> Bool {
  step.number == done.size + 1
    and can_follow(plan, done, step)
    and (any index in 0..plan.choices.size { is_true_of(plan, index, step) })
    and is_right_next(plan, done, step)
}

proof fn one_more_step(plan: Plan, done: [Step], step: Step) {
  require is_right_so_far(plan, done) and comes_next(plan, done, step)
  claim is_right_so_far(plan, done + [step])
}

// Whether the operations and the steps have opened and filled the same valves. Only one that's been
// opened has had a stand-in.
spec fn is_same_work(plan: Plan, operations: [Operation], done: [Step]) -> Bool {
  every index, valve in plan.job.valves {
    is_open = valve.is_empty or empties(done, valve.place)
    (valve.is_empty or operations.any(it => it.valve == index and it.takes_out())) == is_open
      and operations.any(it => it.valve == index and it.puts_in()) == fills(done, valve.place)
      and (is_open or not (has_borrowed(done, valve.place) or fills(done, valve.place)))
  }
}

// Whether the step says what the operation does, as far as the plan has such work for its valve.
spec fn spells_out(plan: Plan, done: [Step], operation: Operation, step: Step) -> Bool {
  valve = plan.job.valves.get(operation.valve) else return false
  choice = plan.choices[operation.valve]
  step.number == done.size + 1
    and step.place == valve.place
    and (step.removal is not none) == operation.takes_out()
    and (step.fitting is not none)
      == (operation.puts_in() and choice != :reuse(operation.valve) and choice is not :no_size(_))
    and (if step.removal is some(removal) {
      removal.thickness == valve.shim.thickness
        and removal.is_stand_in == valve.has_stand_in
        and is_planned_destination(plan, operation.valve, removal.destination)
    })
    and (if step.fitting is some(fitting) { is_planned_fitting(plan, operation.valve, fitting) })
    and is_stand_in_for(done, valve.place, step.returns)
    and (if operation.puts_in() {
      step.borrows is none
    } else {
      borrows_rightly(plan, done, valve, step)
    })
}

proof fn spelled_out_comes_next(
  plan: Plan,
  operations: List<Operation>,
  done: [Step],
  operation: Operation,
  step: Step,
) {
  require is_same_work(plan, operations, done) and leaves_none_waiting(plan, done)
  require can_do(plan.choices, plan.job.empty_valves(), operations, operation)
  require spells_out(plan, done, operation, step)
  claim comes_next(plan, done, step)
  claim is_same_work(plan, operations + [operation], done + [step])
}
