// Reads the entries into the job that the planner is given.
part of sheets

// Whether this is what was typed at the valve's own place, with its own side's range. A stand-in
// is the valve's own shim, and takes up as much more of the gap as it's thicker.
pub spec fn is_as_typed(sheet: Sheet, valve: Valve) -> Bool {
  reading = sheet.readings.get(valve.place) else return false
  limits = if valve.place.side == :intake { sheet.intake } else { sheet.exhaust }
  gap = read_gap(reading.gap) else return false
  measured_with = read_thickness(reading.shim) else return false
  valve.shim.thickness == (reading.stand_in else measured_with)
    and valve.gap + valve.shim.thickness == gap + measured_with
    and valve.has_stand_in == (reading.stand_in is not none)
    and reading.is_worn == valve.shim.is_worn
    and reading.is_empty == valve.is_empty
    and read_gap(limits.min) == valve.range.min
    and read_gap(limits.max) == valve.range.max
}

// Returns none until the valve's gap, its shim and its range can all be read.
pub fn Sheet.valve(self, place: Place) -> Valve? {
  claim every valve: Valve {
    (result == valve) == (valve.place == place and is_as_typed(self, valve))
  }

  reading = @reading(place)
  (gap, measured_with) = (try read_gap(reading.gap), try read_thickness(reading.shim))
  thickness = reading.stand_in else measured_with
  Valve {
    place,
    gap: gap + measured_with - thickness,
    shim: Shim { thickness, is_worn: reading.is_worn },
    range: try @limits(place.side).range(),
    is_empty: reading.is_empty,
    has_stand_in: reading.stand_in is not none,
  }
}

// The job has each valve that's filled in, once, so no shim in the engine is counted twice. It
// doesn't have those that are left alone, so no plan can open one or use its shim.
pub fn Sheet.job(self) -> Job {
  claim every valve: Valve {
    result.valves.has(valve)
      == (@layout.has(valve.place)
        and is_as_typed(self, valve)
        and not @reading(valve.place).is_left_alone)
  }

  claim result.turns_camshaft == @turns_camshaft
  claim result.spares == @spares and result.sizes == @supplier.in_stock()
  claim every size: Thickness { result.sizes.has(size) == is_for_sale(@supplier, size) }

  places = @layout.places()
  var valves = List<Valve>()
  for at, place in places {
    invariant every seen in 0..at {
      if @valve(places[seen]) is some(valve) {
        valves.has(valve) or @reading(places[seen]).is_left_alone
      }
    }

    invariant every valve in valves {
      places[..at].has(valve.place)
        and @valve(valve.place) == valve
        and not @reading(valve.place).is_left_alone
    }

    if @reading(place).is_left_alone { continue }
    if @valve(place) is some(valve) { valves.push(valve) }
  }

  Job(valves, @spares, @supplier.in_stock(), @turns_camshaft)
}

// No step opens a valve that's left alone, takes a shim from it, or sends one to it.
pub proof fn no_step_touches_a_valve_left_alone(
  sheet: Sheet,
  plan: Plan,
  steps: [Step],
  place: Place,
) {
  require plan.job == sheet.job() and is_swap_order(plan, steps)
  require sheet.reading(place).is_left_alone
  claim every step in steps {
    step.place != place
      and step.fitting?.source != :valve(place)
      and step.removal?.destination != :valve(place)
  }

  prove every valve in plan.job.valves { valve.place != place }
}
