// Where the swap map's discs and arrows go. The valves are placed as they are in the grid.
import ./head { Layout, Place, sides_of_bank }

pub const disc_radius = 21.0
pub const bank_height = 220.0
const valve_pitch = 72.0
const row_inset = 50.0
const margin = 14.0

pub data Point { x: F64, y: F64 }

// An arrow is a curve that sets off toward `start_pull`, and comes in from `end_pull`.
pub data Arrow { start: Point, start_pull: Point, end_pull: Point, end: Point }

fn cylinder_width(layout: Layout) -> F64 { F64(max(layout.intakes, layout.exhausts)) * valve_pitch }

pub fn width_of(layout: Layout) -> F64 {
  F64(layout.per_bank()) * cylinder_width(layout) + 2.0 * margin
}

pub fn is_in_upper_row(layout: Layout, place: Place) -> Bool {
  place.side == sides_of_bank((place.cylinder - 1) / layout.per_bank()).0
}

pub fn center_of(layout: Layout, place: Place) -> Point {
  (bank, column) =
    ((place.cylinder - 1) / layout.per_bank(), (place.cylinder - 1) % layout.per_bank())
  from_middle = F64(place.number) - F64(layout.per_cylinder(place.side) + 1) / 2.0
  in_bank = if is_in_upper_row(layout, place) { row_inset } else { bank_height - row_inset }
  Point {
    x: margin + (F64(column) + 0.5) * cylinder_width(layout) + from_middle * valve_pitch,
    y: F64(bank) * bank_height + in_bank,
  }
}

// Arrows run in the free lane between a bank's two rows, and meet their discs head on. They leave
// on one side of a disc's middle and arrive on the other, so a trade shows as two arrows.
pub fn arrow_between(layout: Layout, donor: Place, receiver: Place) -> Arrow {
  (from, to) = (center_of(layout, donor), center_of(layout, receiver))
  (outward, inward) = (toward_lane(layout, donor), toward_lane(layout, receiver))
  start = Point { x: from.x + 7.0 * outward, y: from.y + 20.0 * outward }
  end = Point { x: to.x - 7.0 * inward, y: to.y + 24.0 * inward }
  reach = min(20.0 + (end.x - start.x).abs() / 5.0, 70.0)
  Arrow {
    start,
    start_pull: Point { ..start, y: start.y + reach * outward },
    end_pull: Point { ..end, y: end.y + reach * inward },
    end,
  }
}

fn toward_lane(layout: Layout, place: Place) -> F64 {
  if is_in_upper_row(layout, place) { 1.0 } else { -1.0 }
}
