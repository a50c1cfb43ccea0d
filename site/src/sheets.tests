import ./helpers { SmallJob }

const intake = Place { cylinder: 2, side: :intake, number: 1 }
const exhaust = Place { cylinder: 2, side: :exhaust, number: 1 }

fn measured() -> Sheet {
  var sheet = Sheet.blank()
  sheet.intake = Limits { min: "0,15", max: "0,2" }
  sheet.exhaust = Limits { min: "0,25", max: "0,3" }
  sheet.readings[exhaust] = Reading { gap: "0,22", shim: "2,6", is_worn: true }
  sheet.readings[intake] = Reading { gap: "0,1", shim: "2,525" }
  sheet
}

test "each valve gets its own readings and its own side's range" {
  expect measured().job().valves == [
    Valve {
      place: intake,
      gap: 100,
      shim: Shim { thickness: 2525 },
      range: Range { min: 150, max: 200 },
    },
    Valve {
      place: exhaust,
      gap: 220,
      shim: Shim { thickness: 2600, is_worn: true },
      range: Range { min: 250, max: 300 },
    },
  ]
}

test "a valve that's half filled in or mistyped is left out, and so is its shim" {
  var sheet = measured()
  sheet.readings[intake] =
    each(Reading { gap: "0,1" }, Reading { shim: "2,5" }, Reading { gap: "15", shim: "2,5" })
  expect sheet.job().valves.map(valve => valve.place) == [exhaust]
  expect sheet.job().shim_count() == 1
}

test "a range that's backward leaves out that side" {
  var sheet = measured()
  sheet.exhaust = Limits { min: "0,3", max: "0,25" }
  expect sheet.job().valves.map(valve => valve.place) == [intake]
}

test "valves that the layout doesn't have are left out" {
  var sheet = measured()
  sheet.layout.cylinders = 1
  expect sheet.job().valves.is_empty()
}

test "the others are planned as if a valve that's left alone had never been typed" (
  small: SmallJob,
  turns_camshaft: Bool,
) {
  sheet = small.sheet(turns_camshaft: turns_camshaft)
  var without = copy sheet
  without.readings.retain((_, reading) => not reading.is_left_alone)
  expect sheet.job() == without.job() and sheet.job().valves.size == without.readings.size
}

test "a valve stands by the first thing that it lacks, unless it's left alone" {
  cases: List<(Reading, Standing)> = [
    (Reading { gap: "0,1", shim: "2,5" }, :planned),
    (Reading { gap: "0,17" }, :fine_unopened),
    (Reading { gap: "0,17", is_worn: true }, :incomplete(:no_shim)),
    (Reading { gap: "0,1" }, :incomplete(:no_shim)),
    (Reading { gap: "17", shim: "25x" }, :incomplete(:unreadable_gap)),
    (Reading { gap: "0,17", shim: "25x" }, :incomplete(:unreadable_shim)),
    (Reading { shim: "25x" }, :incomplete(:unreadable_shim)),
    (Reading { shim: "2,5" }, :incomplete(:no_gap)),
    (Reading {}, :incomplete(:nothing_typed)),
    (Reading { gap: "0,1", shim: "2,5", is_left_alone: true }, :left_alone(:too_tight)),
    (Reading { shim: "25x", is_left_alone: true }, :left_alone(:blank)),
  ]
  var sheet = measured()
  for (reading, standing) in cases {
    sheet.readings[intake] = reading
    expect sheet.standing(intake) == standing
  }

  sheet.exhaust.max = ""
  expect sheet.standing(exhaust) == :incomplete(:no_range)
}
