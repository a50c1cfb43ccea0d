// Jobs for the tests of the rules.
import ./head { Layout }
import ./job { Job, Shim, Valve }
import ./lengths { Gap, Range, Thickness }

const usual_range = Range { min: 150, max: 200 }

pub fn sound(thickness: Thickness) -> Shim { Shim { thickness } }

pub fn worn(thickness: Thickness) -> Shim { Shim { thickness, is_worn: true } }

// Each valve is given as its gap and its shim, and has to end up from 150 to 200.
pub fn job_of(valves: [(Gap, Shim)], spares: List<Shim> = [], sizes: List<Thickness> = []) -> Job {
  places = Layout { cylinders: 12, intakes: 3, exhausts: 3 }.places()
  Job {
    valves: List.filled_by(valves.size, index => {
      (gap, shim) = valves[index]
      Valve { place: places[index], gap, shim, range: usual_range }
    }),
    spares,
    sizes,
  }
}
