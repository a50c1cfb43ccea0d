// Where each valve stands, and the questions that the totals and the notes ask about that.
part of sheets

// What the plan makes of a valve. Its tile, its row under "Measure again" and the notes go by this.
pub type Standing =
  | planned
  | left_alone(Verdict)
  // A valve that's in range needn't have its shim pulled to be measured. It stays as it is, though
  // a plan could use that shim if it were typed.
  | fine_unopened
  | incomplete(Lack)

// The first thing that keeps a valve out of the plan.
pub type Lack = unreadable_gap | unreadable_shim | nothing_typed | no_gap | no_range | no_shim

pub fn Sheet.standing(self, place: Place) -> Standing {
  claim if @layout.has(place) {
    (result == :planned) == @job().valves.any(valve => valve.place == place)
  }

  reading = @reading(place)
  if reading.is_left_alone { return :left_alone(@verdict(place)) }
  has_shim = not reading.shim.is_blank()
  proof blank_is_no_length(reading.shim)
  if has_shim and @valve(place) is not none { return :planned }

  match @verdict(place) {
    :unreadable => :incomplete(:unreadable_gap)
    _ if has_shim and read_thickness(reading.shim) is none => :incomplete(:unreadable_shim)
    :blank => :incomplete(if has_shim { :no_gap } else { :nothing_typed })
    :no_range => :incomplete(:no_range)
    :in_range if reading.is_as_measured() => :fine_unopened
    else => :incomplete(:no_shim)
  }
}

// A valve that's left alone needs only its gap and its range.
fn Standing.lacks_an_entry(self) -> Bool {
  self is :incomplete(_) | :left_alone(:blank | :unreadable | :no_range)
}

// A stand-in is judged by the gap that it leaves. That's unknown if the valve was held open.
pub fn Sheet.verdict(self, place: Place) -> Verdict {
  claim (result is :blank | :unreadable | :no_range) == not has_gap_and_range(self, place)

  reading = @reading(place)
  proof blank_is_no_length(reading.gap)
  typed = verdict_on(reading.gap, @limits(place.side).range())
  if reading.stand_in is none or typed == :closed { return typed }
  valve = @valve(place) else return typed
  compare_gap(valve.gap, valve.range)
}

// The valves that are out of range, worn or empty, whether or not they're in the plan yet.
pub fn Sheet.count_faulty(self) -> Int {
  // With none of these and none left out, the page says that every valve is in range.
  claim if result == 0 {
    every place: Place {
      if @layout.has(place)
          and (@valve(place) is not none
            or (@reading(place).is_left_alone and has_gap_and_range(self, place))) {
        needs_no_work(self, place)
      }
    }
  }

  prove every place: Place {
    if has_gap_and_range(self, place) {
      @verdict(place) is :closed | :too_tight | :in_range | :too_loose
    }
  } by {
    blank_is_no_length(@reading(place).gap)
  }

  @layout.places()
    .count(place => @reading(place).lacks_sound_shim() or @verdict(place).is_out_of_range())
}

// The valves that may need work, but that the plan knows too little about.
pub fn Sheet.left_out(self) -> List<Place> {
  claim every place in result { @layout.has(place) and @valve(place) is none }

  // No valve is passed over in silence, unless its gap is in range and it has a sound shim. One
  // that's left alone needs only its gap and its range.
  claim every place: Place {
    if @layout.has(place) and @reading(place).is_left_alone {
      result.has(place) == not has_gap_and_range(self, place)
    } else if @layout.has(place) and @valve(place) is none and not result.has(place) {
      needs_no_work(self, place)
    }
  }

  @layout.places().filter(place => @standing(place).lacks_an_entry())
}

// The empty valves that the camshaft would be turned on, since no step gives them a shim.
pub fn Sheet.empty_and_unplanned(self) -> List<Place> {
  claim every place: Place {
    result.has(place)
      == (@turns_camshaft
        and @layout.has(place)
        and @reading(place).is_empty
        and not @job().valves.any(valve => valve.place == place))
  }

  if not @turns_camshaft { return [] }
  @left_out().filter(place => @reading(place).is_empty)
}

pub fn Sheet.left_alone_out_of_range(self) -> List<Place> {
  claim every place: Place {
    result.has(place)
      == (@layout.has(place)
        and @reading(place).is_left_alone
        and has_gap_and_range(self, place)
        and not needs_no_work(self, place))
  }

  @layout.places()
    .filter(place => @reading(place).is_left_alone and @verdict(place).is_out_of_range())
}

// Whether a shim that would fit this valve stays in one that's left alone.
pub fn Sheet.withholds_a_shim_from(self, valve: Valve) -> Bool {
  claim result == any place: Place {
    @layout.has(place)
      and @reading(place).is_left_alone
      and read_thickness(@reading(place).shim) is some(thickness)
      and valve.range.min <= valve.gap + valve.shim.thickness - thickness <= valve.range.max
  }

  @layout.places().any(place => {
    reading = @reading(place)
    reading.is_left_alone and reading.held() is some(thickness) and valve.accepts(thickness)
  })
}

spec fn has_gap_and_range(sheet: Sheet, place: Place) -> Bool {
  read_gap(sheet.reading(place).gap) is not none and sheet.limits(place.side).range() is not none
}

spec fn needs_no_work(sheet: Sheet, place: Place) -> Bool {
  reading = sheet.readings.get(place) else return false
  limits = if place.side == :intake { sheet.intake } else { sheet.exhaust }
  gap = read_gap(reading.gap) else return false
  least = read_gap(limits.min) else return false
  most = read_gap(limits.max) else return false
  stand_in = reading.stand_in
    else return least <= gap <= most and not reading.is_worn and not reading.is_empty
  measured_with = read_thickness(reading.shim) else return false
  least <= gap + measured_with - stand_in <= most
}
