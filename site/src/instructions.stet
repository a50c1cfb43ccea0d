// The swap order as a person reads it: numbered steps, in runs that each start with a free shim.
import json { Json }
import ./head { Place }
import ./lengths { Thickness }
import ./order { Reason, Step, reason_for, swap_order }
import ./outcomes { Destination, Fitting, destination_of, outcome }
import ./plans { Plan }

pub data Removal { thickness: Thickness, destination: Destination }
pub data Instruction { number: Int, place: Place, removal: Removal?, fitting: Fitting? }
pub data Run { reason: Reason, instructions: List<Instruction> }

// What a step does to the engine. A tick is kept as this, and not as the step's number, so that it
// never moves to another step when the plan changes.
pub data Change { place: Place, taken_out: Thickness?, put_in: Thickness? }
pub Change is Json

pub fn Instruction.change(self) -> Change {
  Change { place: @place, taken_out: @removal?.thickness, put_in: @fitting?.thickness }
}

pub fn runs_of(plan: Plan) -> List<Run> {
  var runs = List<Run>()
  for index, step in swap_order(plan.choices) {
    reason = reason_for(plan.choices, step)
    instruction = instruction_for(plan, step, index + 1)
    if reason == :passes_on and edit runs.last() is some(run) {
      run.instructions.push(instruction)
    } else {
      runs.push(Run { reason, instructions: [instruction] })
    }
  }

  runs
}

fn instruction_for(plan: Plan, step: Step, number: Int) -> Instruction {
  valve = plan.job.valves[step.valve]
  removal = Removal {
    thickness: valve.shim.thickness,
    destination: destination_of(plan, step.valve),
  }

  Instruction {
    number,
    place: valve.place,
    removal: if step.takes_out() { removal } else { none },
    fitting: if step.puts_in() and outcome(plan, step.valve) is :gets(fitting) {
      fitting
    } else {
      none
    },
  }
}
