// Jobs and sheets for the tests of the rules.
import ./head { Layout }
import ./jobs { Job, Shim, Valve }
import ./lengths { Gap, Range, Thickness, read_thickness, write_length }
import ./sheets { Limits, Reading, Sheet }
import ./suppliers { Supplier }

const usual_range = Range { min: 150, max: 200 }

pub fn sound(thickness: Thickness) -> Shim { Shim { thickness } }

pub fn worn(thickness: Thickness) -> Shim { Shim { thickness, is_worn: true } }

// Each valve is given as its gap and its shim, and has to end up from 150 to 200. `empty` has the
// positions of those whose shim is out.
pub fn job_of(
  valves: [(Gap, Shim)],
  spares: List<Shim> = [],
  sizes: List<Thickness> = [],
  empty: List<Int> = [],
  turns_camshaft: Bool = false,
) -> Job {
  places = Layout { cylinders: 12, intakes: 3, exhausts: 3 }.places()
  placed = List.filled_by(valves.size, index => {
    (gap, shim) = valves[index]
    Valve { place: places[index], gap, shim, range: usual_range, is_empty: empty.has(index) }
  })

  Job(placed, spares, sizes, turns_camshaft)
}

// Generated jobs use a few sizes, 30 µm apart, so that their valves compete for the same shims.
pub type Notch = Int where 0 <= it <= 6
pub data SmallShim { size: Notch, wear: Notch }

pub data SmallJob {
  valves: List<(Notch, SmallShim)>,
  spares: List<SmallShim>,
  sizes: List<Notch>,
  empty: List<Notch>,
  stand_ins: List<(Notch, Notch)>,
  left_alone: List<Notch>,
}

fn SmallShim.shim(self) -> Shim { Shim { thickness: 2400 + 30 * @size, is_worn: @wear == 6 } }

pub fn SmallJob.job(self, most_valves: Size, turns_camshaft: Bool = false) -> Job {
  job_of(
    @valves.first_items(most_valves).map(((gap, shim)) => (Gap(90 + 30 * gap), shim.shim())),
    spares: @spares.first_items(3).map(spare => spare.shim()),
    sizes: @sizes.first_items(2).map(size => Thickness(2400 + 30 * size)),
    empty: @empty.first_items(2).map(index => Int(index)),
    turns_camshaft: turns_camshaft,
  )
}

// Up to two cylinders are filled in. The exhausts' gaps and their range are 0.1 mm wider.
pub fn SmallJob.sheet(self, turns_camshaft: Bool = false) -> Sheet {
  job = @job(12)
  var sheet = Sheet {
    engine: "Drawn",
    layout: Layout { cylinders: 2, intakes: 3, exhausts: 3 },
    turns_camshaft,
    intake: Limits { min: "0.15", max: "0.2" },
    exhaust: Limits { min: "0.25", max: "0.3" },
    spares: job.spares,
    supplier: Supplier { thinnest: "2.4", thickest: "2.6", step: "0.1" },
  }

  for valve in job.valves {
    gap = write_length(valve.gap + if valve.place.side == :exhaust { 100 } else { 0 })
    shim = write_length(valve.shim.thickness)
    sheet.readings[valve.place] = Reading {
      gap,
      shim,
      is_worn: valve.shim.is_worn,
      is_empty: valve.is_empty,
    }
  }

  for (index, size) in @stand_ins.first_items(2) {
    valve = job.valves.get(index) else continue
    if valve.is_empty or valve.shim.is_worn { continue }
    sheet.readings[valve.place].stand_in = Thickness(2400 + 30 * size)
  }

  for index in @left_alone.first_items(2) {
    valve = job.valves.get(index) else continue
    edit reading = sheet.readings[valve.place]
    if reading.is_as_measured() { reading.is_left_alone = true }
  }

  sheet
}

// Each valve is given as "gap/shim" or "gap/shim/stand-in", a cylinder's intake and then its
// exhaust. There are no spares, and 2.45 can't be bought.
pub fn sheet_of(valves: [Str]) -> Sheet {
  var sheet = Sheet {
    engine: "Giulia",
    layout: Layout { cylinders: valves.size / 2 },
    intake: Limits { min: "0.15", max: "0.20" },
    exhaust: Limits { min: "0.25", max: "0.30" },
    supplier: Supplier { thinnest: "2.30", thickest: "3.30", sold_out: [2450] },
  }

  for index, place in sheet.layout.places() {
    (gap, shims) = valves[index].cut('/')
    (shim, stand_in) = (shims else "").cut('/')
    sheet.readings[place] = Reading { gap, shim, stand_in: read_thickness(stand_in else "") }
  }

  sheet
}
