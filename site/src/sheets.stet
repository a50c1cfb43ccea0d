// The worksheet as it was typed. Lengths are kept as text, so that a slip stays on the page to be
// mended, and an earlier number is never used in its place.
import json { Json }
import ./head { Layout, Place, Side }
import ./instructions { Change, Step, is_swap_order }
import ./jobs { Job, Shim, Valve }
import ./lengths {
  Range, Thickness, blank_is_no_length, is_same_length, read_gap, read_thickness, write_length,
}
import ./plans { Plan }
import ./suppliers { Supplier, is_for_sale }
import ./verdicts { Verdict, verdict_on }

// In an empty valve, the shim that the gap was measured with is out. Both numbers are kept, since
// they give the size that it needs. So they are if a stand-in has taken that shim's place.
// Only a valve that holds its own sound shim can be left alone, since a worn one is never reused.
pub data Reading {
  gap: Text = "",
  shim: Text = "",
  is_worn: Bool = false,
  is_empty: Bool = false,
  stand_in: Thickness? = none,
  is_left_alone: Bool = false,
}
  where (stand_in is none or not (is_worn or is_empty))
    and not (is_left_alone and (is_worn or is_empty or stand_in is not none))

pub data Limits { min: Text = "", max: Text = "" }

// A gap that was measured after the work. `new_shim` is none if the valve kept its old one, and
// then only `beside`, what the grid said at the time, tells which shim that was. An earlier version
// didn't save it.
pub data Recheck { new_shim: Thickness?, gap: Text, beside: Reading? = none }

// `readings` keeps those of valves that the layout no longer has, in case it's changed back.
pub data Sheet {
  engine: Text,
  layout: Layout,
  turns_camshaft: Bool = false,
  intake: Limits = Limits {},
  exhaust: Limits = Limits {},
  readings: Map<Place, Reading> = Map(),
  spares: List<Shim> = [],
  supplier: Supplier = Supplier {},
  ticked: List<Change> = [],
  rechecks: Map<Place, Recheck> = Map(),
}

pub Sheet is Json

// Whatever its gap, a valve needs a shim if its own is worn or out.
pub fn Reading.lacks_sound_shim(self) -> Bool { @is_worn or @is_empty }

// Whether the valve still holds the shim that its gap was measured with, and that's sound.
pub fn Reading.is_as_measured(self) -> Bool { not @lacks_sound_shim() and @stand_in is none }

// Returns the thickness that's in the valve, or that was last.
pub fn Reading.held(self) -> Thickness? {
  if @stand_in is none { read_thickness(@shim) } else { @stand_in }
}

pub fn Reading.emptied(self) -> Reading {
  Reading { ..self, is_worn: false, is_empty: true, stand_in: none, is_left_alone: false }
}

pub fn Reading.set_worn(edit self, is_worn: Bool) {
  self = Reading { ..self, is_worn, is_left_alone: @is_left_alone and not is_worn }
}

pub fn Reading.set_empty(edit self, is_empty: Bool) {
  self = Reading { ..self, is_empty, is_left_alone: @is_left_alone and not is_empty }
}

pub fn Sheet.blank() -> Sheet { Sheet { engine: "", layout: Layout {} } }

pub fn Limits.range(self) -> Range? {
  claim every range: Range {
    (result == range) == (read_gap(@min) == range.min and read_gap(@max) == range.max)
  }

  (min, max) = (try read_gap(@min), try read_gap(@max))
  if min <= max { Range { min, max } } else { none }
}

pub fn Sheet.limits(self, side: Side) -> edit Limits {
  match side {
    :intake => @intake
    :exhaust => @exhaust
  }
}

pub fn Sheet.reading(self, place: Place) -> Reading { @readings.get(place) else Reading {} }

// Every entry and mark in the grid is changed through here.
pub fn Sheet.change_reading(edit self, place: Place, make_change: pure fn(edit Reading)) {
  // A valve with a stand-in keeps the two numbers that give its size, since nothing would tell
  // which shim a new gap was measured with.
  claim every valve: Place {
    before = (old self).reading(valve)
    if before.stand_in is not none { @reading(valve) == before }
  }

  if @reading(place).stand_in is not none { return }
  make_change(edit @readings.get_or_insert(place, Reading {}))
}

// Whether this is what was typed at the valve's own place, with its own side's range. A stand-in
// is the valve's own shim, and takes up as much more of the gap as it's thicker.
pub spec fn is_as_typed(sheet: Sheet, valve: Valve) -> Bool {
  reading = sheet.readings.get(valve.place) else return false
  limits = if valve.place.side == :intake { sheet.intake } else { sheet.exhaust }
  gap = read_gap(reading.gap) else return false
  measured_with = read_thickness(reading.shim) else return false
  valve.shim.thickness == (reading.stand_in else measured_with)
    and valve.gap + valve.shim.thickness == gap + measured_with
    and valve.has_stand_in == (reading.stand_in is not none)
    and reading.is_worn == valve.shim.is_worn
    and reading.is_empty == valve.is_empty
    and read_gap(limits.min) == valve.range.min
    and read_gap(limits.max) == valve.range.max
}

// Returns none until the valve's gap, its shim and its range can all be read.
pub fn Sheet.valve(self, place: Place) -> Valve? {
  claim every valve: Valve {
    (result == valve) == (valve.place == place and is_as_typed(self, valve))
  }

  reading = @reading(place)
  (gap, measured_with) = (try read_gap(reading.gap), try read_thickness(reading.shim))
  thickness = reading.stand_in else measured_with
  Valve {
    place,
    gap: gap + measured_with - thickness,
    shim: Shim { thickness, is_worn: reading.is_worn },
    range: try @limits(place.side).range(),
    is_empty: reading.is_empty,
    has_stand_in: reading.stand_in is not none,
  }
}

// The job has each valve that's filled in, once, so no shim in the engine is counted twice. It
// doesn't have those that are left alone, so no plan can open one or use its shim.
pub fn Sheet.job(self) -> Job {
  claim every valve in result.valves { @layout.has(valve.place) and @valve(valve.place) == valve }
  claim every place: Place {
    if @layout.has(place) and @valve(place) is some(valve) {
      result.valves.has(valve) == not @reading(place).is_left_alone
    }
  }

  claim every valve: Valve {
    result.valves.has(valve)
      == (@layout.has(valve.place)
        and is_as_typed(self, valve)
        and not @reading(valve.place).is_left_alone)
  }

  claim result.turns_camshaft == @turns_camshaft
  claim result.spares == @spares and result.sizes == @supplier.in_stock()
  claim every size: Thickness { result.sizes.has(size) == is_for_sale(@supplier, size) }

  places = @layout.places()
  var valves = List<Valve>()
  for at, place in places {
    invariant every seen in 0..at {
      if @valve(places[seen]) is some(valve) {
        valves.has(valve) or @reading(places[seen]).is_left_alone
      }
    }

    invariant every valve in valves {
      places[..at].has(valve.place)
        and @valve(valve.place) == valve
        and not @reading(valve.place).is_left_alone
    }

    if @reading(place).is_left_alone { continue }
    if @valve(place) is some(valve) { valves.push(valve) }
  }

  Job(valves, @spares, @supplier.in_stock(), @turns_camshaft)
}

// No step opens a valve that's left alone, takes a shim from it, or sends one to it.
pub proof fn no_step_touches_a_valve_left_alone(
  sheet: Sheet,
  plan: Plan,
  steps: [Step],
  place: Place,
) {
  require plan.job == sheet.job() and is_swap_order(plan, steps)
  require sheet.reading(place).is_left_alone
  claim every step in steps {
    step.place != place
      and step.fitting?.source != :valve(place)
      and step.removal?.destination != :valve(place)
  }
}

// The drawer is kept in order of thickness.
pub fn Sheet.add_spares(edit self, shims: [Shim]) {
  claim is_permutation(@spares, old @spares + shims)

  @spares.extend(shims)
  @spares.sort_by(shim => shim.thickness)
}

pub fn Sheet.remove_stand_in(edit self, place: Place) {
  spec before = (old self).reading(place)
  claim identical(self, Sheet { ..old self, readings: @readings, spares: @spares })
  claim every other: Place {
    other == place or @reading(other) == (old self).reading(other)
  }

  claim if before.stand_in is some(thickness) {
    @reading(place) == Reading { gap: before.gap, shim: before.shim, is_empty: true }
      and is_permutation(@spares, old @spares + [Shim { thickness }])
  } else {
    identical(self, old self)
  }

  reading = @reading(place)
  thickness = reading.stand_in else return
  @readings[place] = reading.emptied()
  @add_spares([Shim { thickness }])
}

// A stand-in is judged by the gap that it leaves. That's unknown if the valve was held open.
pub fn Sheet.verdict(self, place: Place) -> Verdict {
  claim (result is :blank | :unreadable | :no_range) == not has_gap_and_range(self, place)

  reading = @reading(place)
  proof blank_is_no_length(reading.gap)
  typed = verdict_on(reading.gap, @limits(place.side).range())
  if reading.stand_in is none or typed == :closed { return typed }
  valve = @valve(place) else return typed
  if valve.range.has(valve.gap) { return :in_range }
  if valve.gap > valve.range.max { :too_loose } else { :too_tight }
}

// A valve that's in range needn't have its shim pulled to be measured. It stays as it is, though a
// plan could use that shim if it were typed. That's not so of one that's left alone.
pub fn Sheet.is_fine_unopened(self, place: Place) -> Bool {
  reading = @reading(place)
  @verdict(place) == :in_range
    and reading.shim.is_blank()
    and reading.is_as_measured()
    and not reading.is_left_alone
}

// The valves that are out of range, worn or empty, whether or not they're in the plan yet.
pub fn Sheet.count_faulty(self) -> Int {
  // With none of these and none left out, the page says that every valve is in range.
  claim if result == 0 {
    every place: Place {
      if @layout.has(place)
          and (@valve(place) is not none
            or (@reading(place).is_left_alone and has_gap_and_range(self, place))) {
        needs_no_work(self, place)
      }
    }
  }

  prove every place: Place {
    if has_gap_and_range(self, place) {
      @verdict(place) is :closed | :too_tight | :in_range | :too_loose
    }
  } by {
    blank_is_no_length(@reading(place).gap)
  }

  @layout.places()
    .count(place => @reading(place).lacks_sound_shim() or @verdict(place).is_out_of_range())
}

spec fn has_gap_and_range(sheet: Sheet, place: Place) -> Bool {
  read_gap(sheet.reading(place).gap) is not none and sheet.limits(place.side).range() is not none
}

spec fn needs_no_work(sheet: Sheet, place: Place) -> Bool {
  reading = sheet.readings.get(place) else return false
  limits = if place.side == :intake { sheet.intake } else { sheet.exhaust }
  gap = read_gap(reading.gap) else return false
  least = read_gap(limits.min) else return false
  most = read_gap(limits.max) else return false
  stand_in = reading.stand_in
    else return least <= gap <= most and not reading.is_worn and not reading.is_empty
  measured_with = read_thickness(reading.shim) else return false
  least <= gap + measured_with - stand_in <= most
}

// The valves that may need work, but that the plan knows too little about.
pub fn Sheet.left_out(self) -> List<Place> {
  claim every place in result { @layout.has(place) and @valve(place) is none }

  // No valve is passed over in silence, unless its gap is in range and it has a sound shim. One
  // that's left alone needs only its gap and its range.
  claim every place: Place {
    if @layout.has(place) and @reading(place).is_left_alone {
      result.has(place) == not has_gap_and_range(self, place)
    } else if @layout.has(place) and @valve(place) is none and not result.has(place) {
      needs_no_work(self, place)
    }
  }

  @layout.places().filter(place => @lacks_an_entry(place))
}

fn Sheet.lacks_an_entry(self, place: Place) -> Bool {
  if @reading(place).is_left_alone { return @verdict(place) is :blank | :unreadable | :no_range }
  @valve(place) is none and not @is_fine_unopened(place)
}

// The empty valves that the camshaft would be turned on, since no step gives them a shim.
pub fn Sheet.empty_and_unplanned(self) -> List<Place> {
  claim every place: Place {
    result.has(place)
      == (@turns_camshaft
        and @layout.has(place)
        and @reading(place).is_empty
        and not @job().valves.any(valve => valve.place == place))
  }

  if not @turns_camshaft { return [] }
  @left_out().filter(place => @reading(place).is_empty)
}

pub fn Sheet.left_alone_out_of_range(self) -> List<Place> {
  claim every place: Place {
    result.has(place)
      == (@layout.has(place)
        and @reading(place).is_left_alone
        and has_gap_and_range(self, place)
        and not needs_no_work(self, place))
  }

  @layout.places()
    .filter(place => @reading(place).is_left_alone and @verdict(place).is_out_of_range())
}

// Whether a shim that would fit this valve stays in one that's left alone.
pub fn Sheet.withholds_a_shim_from(self, valve: Valve) -> Bool {
  claim result == any place: Place {
    @layout.has(place)
      and @reading(place).is_left_alone
      and read_thickness(@reading(place).shim) is some(thickness)
      and valve.range.min <= valve.gap + valve.shim.thickness - thickness <= valve.range.max
  }

  @layout.places().any(place => {
    reading = @reading(place)
    reading.is_left_alone and reading.held() is some(thickness) and valve.accepts(thickness)
  })
}

pub fn Sheet.set_ticked(edit self, change: Change, is_ticked: Bool) {
  claim identical(self, Sheet { ..old self, ticked: @ticked })
  claim every other: Change {
    @ticked.has(other) == if other == change { is_ticked } else { (old @ticked).has(other) }
  }

  @ticked.retain(other => other != change)
  if is_ticked { @ticked.push(change) }
}

pub fn Sheet.set_gap_afterward(edit self, place: Place, new_shim: Thickness?, gap: Str) {
  @rechecks[place] = Recheck { new_shim, gap, beside: @reading(place) }
}

// A gap that was measured with one shim says nothing of another, so it counts only for that one.
pub fn Sheet.gap_afterward(self, place: Place, new_shim: Thickness?) -> Text {
  recheck = @rechecks.get(place) else return ""
  if recheck.new_shim != new_shim { return "" }
  if new_shim is none and not recheck.still_matches(@reading(place)) { return "" }
  recheck.gap
}

// A worn mark doesn't change which shim is in the valve, so it isn't compared.
fn Recheck.still_matches(self, reading: Reading) -> Bool {
  beside = @beside else return false
  if beside.is_empty or reading.is_empty or beside.stand_in != reading.stand_in { return false }
  is_same_length(beside.gap, reading.gap) and is_same_length(beside.shim, reading.shim)
}

// At the next service the shims are still known, and the gaps have to be measured anew. A
// stand-in is then the valve's ordinary shim, and no valve is left alone.
pub fn Sheet.clear_gaps(edit self) {
  // Until the work is recorded, only these say which shims are in the engine.
  proved require @ticked.is_empty() and @rechecks.size == 0

  // An empty valve's gap couldn't be measured again.
  proved require every place: Place { not (@layout.has(place) and @reading(place).is_empty) }
  claim identical(self, Sheet { ..old self, readings: @readings })
  claim every place: Place {
    before = (old self).reading(place)
    @reading(place)
      == if before.stand_in is some(thickness) {
        Reading { shim: write_length(thickness) }
      } else {
        Reading { ..before, gap: "", is_left_alone: false }
      }
  }

  for _, edit reading in @readings {
    reading.gap = ""
    reading.is_left_alone = false
    if reading.stand_in is some(thickness) { reading = Reading { shim: write_length(thickness) } }
  }
}
