// The swap order as a person reads it: numbered steps, in runs that each start with a free shim.
import json { Json }
import ./costs { is_move }
import ./head { Place }
import ./jobs { held_shim }
import ./lengths { Thickness }
import ./order { Reason, Step, can_do, is_filled, is_opened, reason_for, swap_order }
import ./outcomes {
  Destination, Fitting, Source, destination_of, is_planned_destination, is_planned_fitting, outcome,
  planned_shim,
}
import ./plans { Plan }

pub data Removal { thickness: Thickness, destination: Destination, is_stand_in: Bool }
pub data Instruction { number: Int, place: Place, removal: Removal?, fitting: Fitting? }
pub data Run { reason: Reason, instructions: List<Instruction> }

// What a step does to the engine and the drawer. A tick is kept as this, and not as the step's
// number, so that it never moves to another step when the plan changes. Only a tick that an earlier
// version saved has no `route`.
pub data Change { place: Place, taken_out: Thickness?, put_in: Thickness?, route: Route? = none }
pub Change is Json

// Where the new shim comes from, and whether the old one is thrown away. A sound one lies on the
// bench once it's out, whichever valve it's meant for.
pub data Route { source: Source?, discards: Bool }
pub Route is Json

pub fn Instruction.change(self) -> Change {
  claim result.place == @place and result.put_in == @fitting?.thickness

  route = Route { source: @fitting?.source, discards: @removal?.destination == :scrap }
  Change { place: @place, taken_out: @removal?.thickness, put_in: @fitting?.thickness, route }
}

pub spec fn empties(steps: [Instruction], place: Place) -> Bool {
  any step in steps { step.place == place and step.removal is not none }
}

pub spec fn fills(steps: [Instruction], place: Place) -> Bool {
  any step in steps { step.place == place and step.fitting is not none }
}

// Whether the step is about this valve, and names its shim, where the plan wants that, and the shim
// that the plan gives it instead.
pub spec fn is_true_of(plan: Plan, index: Size, step: Instruction) -> Bool {
  valve = plan.job.valves.get(index) else return false
  step.place == valve.place
    and (step.removal is not none or step.fitting is not none)
    and plan.choices[index] != :reuse(index)
    and plan.choices[index] != :no_size(true)
    and (if step.removal is some(removal) {
      not valve.is_empty
        and removal.thickness == valve.shim.thickness
        and removal.is_stand_in == valve.has_stand_in
        and is_planned_destination(plan, index, removal.destination)
    })
    and (if step.fitting is some(fitting) { is_planned_fitting(plan, index, fitting) })
}

spec fn starts_empty(plan: Plan, place: Place) -> Bool {
  any valve in plan.job.valves { valve.place == place and valve.is_empty }
}

// A shim comes out only once. One goes in only once, into an empty valve, and not while it's still
// in another.
pub spec fn can_follow(plan: Plan, earlier: [Instruction], step: Instruction) -> Bool {
  is_empty = starts_empty(plan, step.place) or empties(earlier, step.place)
  (step.removal is none) == is_empty
    and not fills(earlier, step.place)
    and (if step.fitting?.source is some(:valve(donor)) { empties(earlier, donor) })
}

// Whether a person who follows these steps, from the top, carries out just the plan.
pub spec fn is_swap_order(plan: Plan, steps: [Instruction]) -> Bool {
  (every at, step in steps {
    step.number == at + 1 and can_follow(plan, steps[..at], step)
  })
    and (every step in steps {
      any index in 0..plan.choices.size { is_true_of(plan, index, step) }
    })
    and (every index, choice in plan.choices {
      (choice == :reuse(index)
          or choice == :no_size(true)
          or plan.job.valves[index].is_empty
          or empties(steps, plan.job.valves[index].place))
        and (choice == :reuse(index)
          or choice is :no_size(_)
          or fills(steps, plan.job.valves[index].place))
    })
}

pub fn runs_of(plan: Plan) -> List<Run> {
  claim is_swap_order(plan, result.flat_map(run => run.instructions))

  // A shim that has to be bought is never asked for under another heading.
  claim every run in result {
    every step in run.instructions {
      if step.fitting?.source == :shop { run.reason == :from_shop }
    }
  }

  order = swap_order(plan.choices, plan.job.empty_valves())
  var runs = List<Run>()
  spec var steps: [Instruction] = []
  for index, step in order {
    invariant runs.flat_map(run => run.instructions) == steps
    invariant steps.size == index

    // However they're split into runs, the instructions so far are the order's steps, one for one.
    invariant every at in 0..index { spells_out(plan, order[at], at + 1, steps[at]) }

    reason = reason_for(plan.choices, step)
    instruction = instruction_for(plan, step, index + 1)
    spec steps = steps + [instruction]
    if reason == :passes_on and edit runs.last() is some(run) {
      run.instructions.push(instruction)
    } else {
      runs.push(Run { reason, instructions: [instruction] })
    }
  }

  proof spelled_out_is_swap_order(plan, order, steps)
  runs
}

fn instruction_for(plan: Plan, step: Step, number: Int) -> Instruction {
  valve = plan.job.valves[step.valve]
  removal = Removal {
    thickness: valve.shim.thickness,
    destination: destination_of(plan, step.valve),
    is_stand_in: valve.has_stand_in,
  }

  Instruction {
    number,
    place: valve.place,
    removal: if step.takes_out() { removal } else { none },
    fitting: if step.puts_in() and outcome(plan, step.valve) is :gets(fitting) {
      fitting
    } else {
      none
    },
  }
}

// A tick belongs to one step alone.
pub proof fn ticks_tell_steps_apart(plan: Plan, steps: [Instruction], earlier: Size, later: Size) {
  require is_swap_order(plan, steps) and earlier < later < steps.size
  claim steps[earlier].change() != steps[later].change()
}

// However the plan changes, a tick never passes to a step that does anything else with a shim.
pub proof fn a_tick_keeps_its_meaning(ticked: Instruction, step: Instruction) {
  require step.change() == ticked.change()
  claim step.place == ticked.place
  claim step.removal?.thickness == ticked.removal?.thickness
  claim (step.removal?.destination == :scrap) == (ticked.removal?.destination == :scrap)
  claim step.fitting?.thickness == ticked.fitting?.thickness
  claim step.fitting?.source == ticked.fitting?.source
}

// The steps put in just the shim that the table for measuring again shows as a valve's new one.
pub proof fn puts_in_the_new_shim(plan: Plan, steps: [Instruction], place: Place) {
  require is_swap_order(plan, steps)
  claim fills(steps, place) == (planned_shim(plan, place) is not none)
  claim every step in steps {
    if step.place == place and step.fitting is some(fitting) {
      planned_shim(plan, place) == fitting.thickness
    }
  }
}

spec fn spells_out(plan: Plan, step: Step, number: Int, instruction: Instruction) -> Bool {
  instruction.number == number
    and is_true_of(plan, step.valve, instruction)
    and (instruction.removal is not none) == step.takes_out()
    and (instruction.fitting is not none) == step.puts_in()
}

proof fn spelled_out_is_swap_order(plan: Plan, order: [Step], steps: [Instruction]) {
  spec empty = plan.job.empty_valves()

  require order.size == steps.size
  require every at in 0..order.size { spells_out(plan, order[at], at + 1, steps[at]) }
  require every at in 0..order.size { can_do(plan.choices, empty, order[..at], order[at]) }
  require every valve in 0..plan.choices.size {
    (held_shim(valve, plan.choices[valve]) == valve or is_opened(empty, order, valve))
      and (not is_move(valve, plan.choices[valve]) or is_filled(order, valve))
  }

  claim is_swap_order(plan, steps)
}
