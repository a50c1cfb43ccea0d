import ./example { example_sheet }
import ./head { Layout }
import ./helpers { SmallJob }
import ./lengths { read_thickness }
import ./sheets { Limits }
import ./suppliers { Supplier }

fn steps_of(sheet: Sheet) -> List<Instruction> {
  runs_of(Plan(sheet.job())).flat_map(run => run.instructions)
}

fn example_after(numbers: [Int]) -> Sheet {
  var sheet = example_sheet()
  sheet.ticked = steps_of(sheet).filter(step => numbers.has(step.number)).map(step => step.change())
  sheet
}

test "half a chain can be recorded, and the shim that came out is then a spare" {
  next = next_round(example_after([1]))
  expect next.reading(Place { cylinder: 3, side: :intake, number: 1 }) == Reading { shim: "2.40" }
  expect next.spares.map(shim => shim.thickness) == [2300, 2450, 2650, 2850, 2900]
  expect next.ticked.is_empty()
}

test "ticks that can't have happened, or that leave a valve empty, aren't recorded" {
  expect next_round(example_after([2])) fails Obstacle.out_of_order(2)
  expect next_round(example_after([5])) fails Obstacle.out_of_order(5)
  expect next_round(example_after([3, 4])) fails Obstacle.still_empty(_)
  expect next_round(Sheet { ..example_after([1]), spares: [] }) fails Obstacle.stale_ticks
}

fn sound_shims(sheet: Sheet) -> List<Int> {
  job = sheet.job()
  in_engine =
    sheet.readings.values().filter(it => not it.is_worn).filter_map(it => read_thickness(it.shim))
  (in_engine + job.spares.filter(it => not it.is_worn).map(it => it.thickness)).map(it => Int(it))
}

test "no sound shim is lost or made up, whichever steps are ticked" (
  small: SmallJob,
  skipped: List<u8>,
) {
  job = small.job(12)
  var sheet = Sheet {
    engine: "",
    layout: Layout { cylinders: 2, intakes: 3, exhausts: 3 },
    intake: Limits { min: "0.15", max: "0.2" },
    exhaust: Limits { min: "0.15", max: "0.2" },
    spares: job.spares,
    supplier: Supplier { thinnest: "2.4", thickest: "2.6", step: "0.1" },
  }

  for valve in job.valves {
    (gap, shim) = (write_length(valve.gap), write_length(valve.shim.thickness))
    sheet.readings[valve.place] = Reading { gap, shim, is_worn: valve.shim.is_worn }
  }

  done = steps_of(sheet).filter(step => not skipped.any(number => number == step.number))
  sheet.ticked = done.map(step => step.change())
  next = next_round(sheet) catch obstacle {
    expect obstacle is :still_empty(_) or (obstacle is :out_of_order(_) and not skipped.is_empty())
    return
  }

  bought = done
    .filter_map(step => step.fitting)
    .filter(it => it.source == :shop)
    .map(it => Int(it.thickness))
  expect sound_shims(next).sorted() == (sound_shims(sheet) + bought).sorted()
}
