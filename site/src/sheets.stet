// The worksheet as it was typed. Lengths are kept as text, so that a slip stays on the page to be
// mended, and an earlier number is never used in its place.
import json { Json }
import ./head { Layout, Place, Side }
import ./instructions { Change, Step, is_swap_order }
import ./jobs { Job, Shim, Valve }
import ./lengths { Range, Thickness, blank_is_no_length, is_same_length, read_gap, read_thickness }
import ./plans { Plan }
import ./suppliers { Supplier, is_for_sale }
import ./verdicts { Verdict, compare_gap, verdict_on }

part sheets/job, sheets/standing, sheets/progress

// In an empty valve, the shim that the gap was measured with is out. Both numbers are kept, since
// they give the size that it needs. So they are if a stand-in has taken that shim's place.
// Only a valve that holds its own sound shim can be left alone, since a worn one is never reused.
pub data Reading {
  gap: Text = "",
  shim: Text = "",
  is_worn: Bool = false,
  is_empty: Bool = false,
  stand_in: Thickness? = none,
  is_left_alone: Bool = false,
}
  where (stand_in is none or not (is_worn or is_empty))
    and not (is_left_alone and (is_worn or is_empty or stand_in is not none))

pub data Limits { min: Text = "", max: Text = "" }

// A gap that was measured after the work. `new_shim` is none if the valve kept its old one, and
// then only `beside`, what the grid said at the time, tells which shim that was. An earlier version
// didn't save it.
pub data Recheck { new_shim: Thickness?, gap: Text, beside: Reading? = none }

// `readings` keeps those of valves that the layout no longer has, in case it's changed back.
pub data Sheet {
  engine: Text,
  layout: Layout,
  turns_camshaft: Bool = false,
  intake: Limits = Limits {},
  exhaust: Limits = Limits {},
  readings: Map<Place, Reading> = Map(),
  spares: List<Shim> = [],
  supplier: Supplier = Supplier {},
  ticked: List<Change> = [],
  rechecks: Map<Place, Recheck> = Map(),
}

pub Sheet is Json

// Whatever its gap, a valve needs a shim if its own is worn or out.
pub fn Reading.lacks_sound_shim(self) -> Bool { @is_worn or @is_empty }

// Whether the valve still holds the shim that its gap was measured with, and that's sound.
pub fn Reading.is_as_measured(self) -> Bool { not @lacks_sound_shim() and @stand_in is none }

// Returns the thickness that's in the valve, or that was last.
pub fn Reading.held(self) -> Thickness? {
  if @stand_in is none { read_thickness(@shim) } else { @stand_in }
}

pub fn Reading.emptied(self) -> Reading {
  Reading { ..self, is_worn: false, is_empty: true, stand_in: none, is_left_alone: false }
}

pub fn Reading.set_worn(edit self, is_worn: Bool) {
  self = Reading { ..self, is_worn, is_left_alone: @is_left_alone and not is_worn }
}

pub fn Reading.set_empty(edit self, is_empty: Bool) {
  self = Reading { ..self, is_empty, is_left_alone: @is_left_alone and not is_empty }
}

pub fn Sheet.blank() -> Sheet { Sheet { engine: "", layout: Layout {} } }

pub fn Limits.range(self) -> Range? {
  claim every range: Range {
    (result == range) == (read_gap(@min) == range.min and read_gap(@max) == range.max)
  }

  (min, max) = (try read_gap(@min), try read_gap(@max))
  if min <= max { Range { min, max } } else { none }
}

pub fn Sheet.limits(self, side: Side) -> edit Limits {
  match side {
    :intake => @intake
    :exhaust => @exhaust
  }
}

pub fn Sheet.reading(self, place: Place) -> Reading { @readings.get(place) else Reading {} }

// Every entry and mark in the grid is changed through here.
pub fn Sheet.change_reading(edit self, place: Place, make_change: pure fn(edit Reading)) {
  // A valve with a stand-in keeps the two numbers that give its size, since nothing would tell
  // which shim a new gap was measured with.
  claim every valve: Place {
    before = (old self).reading(valve)
    if before.stand_in is not none { @reading(valve) == before }
  }

  if @reading(place).stand_in is not none { return }
  make_change(edit @readings.get_or_insert(place, Reading {}))
}

// The drawer is kept in order of thickness.
pub fn Sheet.add_spares(edit self, shims: [Shim]) {
  claim is_permutation(@spares, old @spares + shims)

  @spares.extend(shims)
  @spares.sort_by(shim => shim.thickness)
}

pub fn Sheet.remove_stand_in(edit self, place: Place) {
  spec before = (old self).reading(place)
  claim identical(self, Sheet { ..old self, readings: @readings, spares: @spares })
  claim every other: Place {
    other == place or @reading(other) == (old self).reading(other)
  }

  claim if before.stand_in is some(thickness) {
    @reading(place) == Reading { gap: before.gap, shim: before.shim, is_empty: true }
      and is_permutation(@spares, old @spares + [Shim { thickness }])
  } else {
    identical(self, old self)
  }

  reading = @reading(place)
  thickness = reading.stand_in else return
  @readings[place] = reading.emptied()
  @add_spares([Shim { thickness }])
}
