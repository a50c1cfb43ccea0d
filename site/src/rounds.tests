import ./example { example_sheet }
import ./helpers { Notch, SmallJob, sheet_of, sound }
import ./lengths { read_thickness }

fn example_after(numbers: [Int]) -> Sheet {
  var sheet = example_sheet()
  sheet.ticked =
    steps_of(Plan(sheet.job())).filter(step => numbers.has(step.number)).map(step => step.change())
  sheet
}

test "half a chain can be recorded, and the shim that came out is then a spare" {
  next = next_round(example_after([1]))
  expect next.reading(Place { cylinder: 3, side: :intake, number: 1 }) == Reading { shim: "2.40" }
  expect next.spares.map(shim => shim.thickness) == [2300, 2450, 2650, 2850, 2900]
  expect next.ticked.is_empty()
}

test "ticks that can't have happened aren't recorded" {
  expect next_round(example_after([2])) fails Obstacle.out_of_order(2)
  expect next_round(example_after([5])) fails Obstacle.out_of_order(5)
  expect next_round(Sheet { ..example_after([1]), spares: [] }) fails Obstacle.stale_ticks
}

test "a ring can be recorded with its last step still to do" {
  next = next_round(example_after([3, 4]))
  expect next.reading(Place { cylinder: 1, side: :exhaust, number: 1 })
    == Reading { gap: "0.21", shim: "2.60", is_empty: true }
  expect next.spares.map(shim => shim.thickness) == [2300, 2400, 2550, 2650, 2850, 2900]
}

test "only a valve of the head that would stay empty keeps the gaps from being cleared" {
  place = Place { cylinder: 6, side: :exhaust, number: 1 }
  var sheet = example_sheet()
  sheet.readings[place].is_empty = true
  expect next_service(sheet) fails Obstacle.still_empty([_])
  sheet.layout.cylinders = 5
  expect next_service(sheet).reading(place) == Reading { shim: "2.35", is_empty: true }
}

test "clearing the gaps takes the mark off a valve that the layout no longer has" {
  place = Place { cylinder: 6, side: :exhaust, number: 1 }
  var sheet = example_sheet()
  sheet.readings[place].is_left_alone = true
  sheet.layout.cylinders = 5
  expect next_round(sheet).reading(place).is_left_alone
  expect next_service(sheet).reading(place) == Reading { shim: "2.35" }
}

fn sound_shims(sheet: Sheet) -> List<Int> {
  job = sheet.job()
  in_engine = sheet.readings.values()
    .filter(it => not it.is_worn and not it.is_empty)
    .filter_map(it => if it.stand_in is none { read_thickness(it.shim) } else { it.stand_in })
  (in_engine + job.spares.filter(it => not it.is_worn).map(it => it.thickness)).map(it => Int(it))
}

test "no sound shim is lost or made up, whichever steps are ticked" (
  small: SmallJob,
  skipped: List<u8>,
) {
  var sheet = small.sheet(turns_camshaft: each(false, true))
  done =
    steps_of(Plan(sheet.job())).filter(step => not skipped.any(number => number == step.number))
  sheet.ticked = done.map(step => step.change())
  next = next_round(sheet) catch obstacle {
    expect obstacle is :out_of_order(_) and not skipped.is_empty()
    return
  }

  bought = done
    .filter_map(step => step.fitting)
    .filter(it => it.source == :shop)
    .map(it => Int(it.thickness))
  expect sound_shims(next).sorted() == (sound_shims(sheet) + bought).sorted()
}

test "the work can be recorded after any step, and then be finished" (small: SmallJob) {
  start = small.sheet(turns_camshaft: true)
  steps = steps_of(Plan(start.job()))
  for count in 0..=steps.size {
    var next = next_round(Sheet { ..start, ticked: steps[..count].map(step => step.change()) })
    next.ticked = steps_of(Plan(next.job())).map(step => step.change())
    expect next_round(next) succeeds
  }
}

test "two rings share a stand-in in turn, and at once only if there are two" {
  var sheet = sheet_of(["0.22/2.50", "0.22/2.55", "0.22/2.80", "0.22/2.85"])
  sheet.turns_camshaft = true
  cases: List<(Size, List<Int>, Bool)> = [
    (1, [4], true),
    (1, [1, 2, 3, 4], true),
    (1, [1, 4], false),
    (1, [1, 2, 4], false),
    (2, [1, 4], true),
  ]
  (count, numbers, is_possible) = cases[each(0..5)]
  sheet.spares = List.filled(count, sound(2300))
  sheet.ticked =
    steps_of(Plan(sheet.job())).filter(step => numbers.has(step.number)).map(step => step.change())
  if is_possible {
    expect not next_round(sheet).spares.has(sound(2300))
  } else {
    expect next_round(sheet) fails Obstacle.out_of_order(4)
  }
}

// What became of a valve's cell for measuring again.
type Cell = untouched | filled_in | emptied | for_another_shim | beside_other_entries

// The engine and the drawer of a person who does the ticked steps. It shares no rule with
// `next_round`. A shim that's taken out lies on the bench until a step calls for it, unless
// it's sent to the spares. Those that the plan gives to a valve are set aside, and never borrowed.
data Workshop {
  engine: Map<Place, Shim>,
  bench: Map<Place, Shim> = Map(),
  drawer: List<Shim>,
  set_aside: List<Shim> = [],
  has_borrowed: List<Place> = [],
}

fn take_one(edit shims: List<Shim>, thickness: Thickness) -> Shim? {
  shims.remove(try shims.find(Shim { thickness }))
}

// Returns false if the step can't be done.
fn Workshop.follow(edit self, step: Step) -> Bool {
  if step.removal is some(removal) {
    shim = @engine.swap_remove(step.place) else return false
    if removal.destination == :spares { @drawer.push(shim) } else { @bench[step.place] = shim }
  }

  if step.returns is some(thickness) {
    if not @has_borrowed.has(step.place) { return false }
    expect @engine.swap_remove(step.place) == Shim { thickness }
    @drawer.push(Shim { thickness })
  }

  if step.borrows is some(thickness) {
    if @engine.has(step.place) { return false }
    @engine[step.place] = take_one(edit @drawer, thickness) else return false
    @has_borrowed.push(step.place)
  }

  fitting = step.fitting else return true
  if @engine.has(step.place) { return false }
  @engine[step.place] = match fitting.source {
    :valve(donor) => @bench.swap_remove(donor) else return false
    :spares => take_one(edit @set_aside, fitting.thickness) else return false
    :shop => Shim { thickness: fitting.thickness }
  }

  true
}

test "the next sheet is what a person would find who did the ticked steps" (
  small: SmallJob,
  skipped: List<Notch>,
  cells: List<Cell>,
) {
  var sheet = small.sheet(turns_camshaft: each(false, true))
  steps = steps_of(Plan(sheet.job()))
  done = steps.filter(step => not skipped.first_items(2).has(step.number % 7))
  sheet.ticked = done.map(step => step.change()).reversed()

  var measured = Map<Place, Text>(), stale = List<Place>()
  for index, place in sheet.layout.places() {
    new_shim = steps.filter(it => it.place == place).filter_map(put_in_by).last()
    gap = "0,{300 + index}"
    match cells.get(index) else :untouched {
      :untouched => {}
      :filled_in => {
        sheet.set_gap_afterward(place, new_shim, gap)
        is_shimless = sheet.reading(place).is_empty and new_shim is none
        if is_shimless { stale.push(place) } else { measured[place] = gap }
      }
      :emptied => sheet.set_gap_afterward(place, new_shim, "")
      :for_another_shim => {
        sheet.set_gap_afterward(place, if new_shim is none { 900 } else { none }, gap)
        stale.push(place)
      }
      :beside_other_entries => {
        now = sheet.reading(place)
        before = [
          Reading { ..now, gap: "1.9" },
          Reading { ..now, shim: "9" },
          Reading { ..now, is_empty: not now.is_empty, stand_in: none, is_left_alone: false },
          Reading { gap: now.gap, shim: now.shim, stand_in: 900 },
        ]
        sheet.rechecks[place] = Recheck { new_shim, gap, beside: before[index % 4] }
        if new_shim is none { stale.push(place) } else { measured[place] = gap }
      }
    }
  }

  // Gaps that were measured with other shims have to be forgotten first.
  expect stale_gaps(sheet, Plan(sheet.job()), steps) == stale
  if not stale.is_empty() { expect next_round(sheet) fails _ }
  sheet.rechecks.retain((place, _) => not stale.has(place))

  valves = sheet.job().valves
  var workshop = Workshop {
    engine: Map.of(valves.filter(it => not it.is_empty), it => (it.place, it.shim)),
    drawer: sheet.spares,
  }

  for fitting in steps.filter_map(it => it.fitting).filter(it => it.source == :spares) {
    shim = take_one(edit workshop.drawer, fitting.thickness) else panic("there's no such spare")
    workshop.set_aside.push(shim)
  }

  var is_possible = true
  for step in done {
    if not workshop.follow(step) { is_possible = false }
  }

  is_guesswork =
    steps.any(it => put_in_by(it) is not none and not done.has(it) and measured.has(it.place))
  if not is_possible or is_guesswork {
    expect next_round(sheet) fails _
    return
  }

  var readings = copy sheet.readings
  for step in done {
    before = sheet.reading(step.place)
    readings[step.place] = match workshop.engine.get(step.place) {
      some(shim) if step.fitting is none => Reading {
        gap: before.gap,
        shim: before.shim,
        stand_in: shim.thickness,
      }
      some(shim) => Reading { shim: write_length(shim.thickness), is_worn: shim.is_worn }
      none => Reading { gap: before.gap, shim: before.shim, is_empty: true }
    }
  }

  for place, gap in measured {
    edit reading = readings.get_or_insert(place, Reading {})
    reading.gap = gap

    // It was measured with the stand-in that's there now, or else with one that has come out since.
    stand_in = if reading.is_empty { sheet.reading(place).stand_in } else { reading.stand_in }
    if stand_in is some(it) {
      reading = Reading { ..reading, shim: write_length(it), stand_in: none }
    }
  }

  spares =
    workshop.drawer + workshop.set_aside + workshop.bench.values().filter(shim => not shim.is_worn)
  next = next_round(sheet)
  expect in_order(next.spares) == in_order(spares)
  expect next == Sheet { ..sheet, readings, spares: next.spares, ticked: [], rechecks: Map() }
}

fn put_in_by(step: Step) -> Thickness? { step.fitting?.thickness else return step.borrows }

fn in_order(shims: [Shim]) -> List<Shim> { shims.sorted_by(it => (it.thickness, it.is_worn)) }
