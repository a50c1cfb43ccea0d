// Where the swap map's discs and arrows go. The valves are placed as they are in the grid.
import ./head { Layout, Place, sides_of_bank }

pub const disc_radius = 21.0
pub const bank_height = 220.0
const valve_pitch = 72.0
const row_inset = 50.0
const margin = 14.0

pub data Point { x: F64, y: F64 }

// An arrow is a curve that's pulled toward `bend`.
pub data Arrow { start: Point, bend: Point, end: Point }

fn cylinder_width(layout: Layout) -> F64 { F64(max(layout.intakes, layout.exhausts)) * valve_pitch }

pub fn width_of(layout: Layout) -> F64 {
  F64(layout.per_bank()) * cylinder_width(layout) + 2.0 * margin
}

pub fn is_in_upper_row(layout: Layout, place: Place) -> Bool {
  place.side == sides_of_bank((place.cylinder - 1) / layout.per_bank()).0
}

pub fn center_of(layout: Layout, place: Place) -> Point {
  (bank, column) =
    ((place.cylinder - 1) / layout.per_bank(), (place.cylinder - 1) % layout.per_bank())
  from_middle = F64(place.number) - F64(layout.per_cylinder(place.side) + 1) / 2.0
  in_bank = if is_in_upper_row(layout, place) { row_inset } else { bank_height - row_inset }
  Point {
    x: margin + (F64(column) + 0.5) * cylinder_width(layout) + from_middle * valve_pitch,
    y: F64(bank) * bank_height + in_bank,
  }
}

// Arrows bend so that they miss the other discs of a row, and so that two valves that trade shims
// get two arrows that don't overlap.
pub fn arrow_between(layout: Layout, donor: Place, receiver: Place) -> Arrow {
  (from, to) = (center_of(layout, donor), center_of(layout, receiver))
  middle = Point { x: (from.x + to.x) / 2.0, y: (from.y + to.y) / 2.0 }
  length = distance(from, to)
  bend = if from.y == to.y {
    depth = min(length / 4.0, 60.0) + if from.x < to.x { 30.0 } else { 70.0 }
    Point { ..middle, y: middle.y + if is_in_upper_row(layout, donor) { depth } else { -depth } }
  } else {
    Point {
      x: middle.x + 22.0 * (to.y - from.y) / length,
      y: middle.y - 22.0 * (to.x - from.x) / length,
    }
  }

  Arrow { start: toward(from, bend, disc_radius), bend, end: toward(to, bend, disc_radius + 5.0) }
}

pub fn distance(a: Point, b: Point) -> F64 {
  ((a.x - b.x) * (a.x - b.x) + (a.y - b.y) * (a.y - b.y)).sqrt()
}

fn toward(from: Point, to: Point, length: F64) -> Point {
  part = length / distance(from, to)
  Point { x: from.x + (to.x - from.x) * part, y: from.y + (to.y - from.y) * part }
}
