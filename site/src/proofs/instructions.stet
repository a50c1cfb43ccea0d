part of instructions

spec fn is_right_so_far(plan: Plan, done: [Instruction]) -> Bool {
  keeps_to(plan, done) and every at in 0..done.size { is_right_next(plan, done[..at], done[at]) }
}

spec fn comes_next(plan: Plan, done: [Instruction], step: Instruction) -> Bool {
  step.number == done.size + 1
    and can_follow(plan, done, step)
    and (any index in 0..plan.choices.size { is_true_of(plan, index, step) })
    and is_right_next(plan, done, step)
}

proof fn one_more_step(plan: Plan, done: [Instruction], step: Instruction) {
  require is_right_so_far(plan, done) and comes_next(plan, done, step)
  claim is_right_so_far(plan, done + [step])
}

// Whether the order's steps and the instructions have opened and filled the same valves. Only one
// that's been opened has had a stand-in.
spec fn is_same_work(plan: Plan, order: [Step], done: [Instruction]) -> Bool {
  every index, valve in plan.job.valves {
    is_open = valve.is_empty or empties(done, valve.place)
    (valve.is_empty or order.any(step => step.valve == index and step.takes_out())) == is_open
      and order.any(step => step.valve == index and step.puts_in()) == fills(done, valve.place)
      and (is_open or not (has_borrowed(done, valve.place) or fills(done, valve.place)))
  }
}

// Whether the instruction says what the step does, as far as the plan has such work for its valve.
spec fn spells_out(plan: Plan, done: [Instruction], step: Step, instruction: Instruction) -> Bool {
  valve = plan.job.valves.get(step.valve) else return false
  choice = plan.choices[step.valve]
  instruction.number == done.size + 1
    and instruction.place == valve.place
    and (instruction.removal is not none) == step.takes_out()
    and (instruction.fitting is not none)
      == (step.puts_in() and choice != :reuse(step.valve) and choice is not :no_size(_))
    and (if instruction.removal is some(removal) {
      removal.thickness == valve.shim.thickness
        and removal.is_stand_in == valve.has_stand_in
        and is_planned_destination(plan, step.valve, removal.destination)
    })
    and (if instruction.fitting is some(fitting) { is_planned_fitting(plan, step.valve, fitting) })
    and is_stand_in_for(done, valve.place, instruction.returns)
    and (if step.puts_in() {
      instruction.borrows is none
    } else {
      borrows_rightly(plan, done, valve, instruction)
    })
}

proof fn spelled_out_comes_next(
  plan: Plan,
  order: List<Step>,
  done: [Instruction],
  step: Step,
  instruction: Instruction,
) {
  require is_same_work(plan, order, done) and leaves_none_waiting(plan, done)
  require can_do(plan.choices, plan.job.empty_valves(), order, step)
  require spells_out(plan, done, step, instruction)
  claim comes_next(plan, done, instruction)
  claim is_same_work(plan, order + [step], done + [instruction])
}
