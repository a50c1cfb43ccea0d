// The shape of a cylinder head, and the places in it that hold a valve.
import json { Json }

pub const max_cylinders = 12
pub const max_per_side = 3
pub const max_valves = 72

pub type Cylinder = Int where 1 <= it <= max_cylinders
pub type PerSide = Int where 1 <= it <= max_per_side
pub type Side = intake | exhaust

// `number` tells a cylinder's valves on the same side apart, from the front of the engine.
pub data Place { cylinder: Cylinder, side: Side, number: PerSide }
pub Place is Json

// A V or a flat engine has two banks, and the first has the lower half of the numbers.
pub data Layout {
  cylinders: Cylinder = 4,
  intakes: PerSide = 1,
  exhausts: PerSide = 1,
  has_two_banks: Bool = false,
}

pub Layout is Json

pub fn Layout.per_cylinder(self, side: Side) -> PerSide {
  match side {
    :intake => @intakes
    :exhaust => @exhausts
  }
}

pub fn Layout.set_per_cylinder(edit self, side: Side, count: PerSide) {
  match side {
    :intake => @intakes = count
    :exhaust => @exhausts = count
  }
}

pub fn Layout.has(self, place: Place) -> Bool {
  place.cylinder <= @cylinders and place.number <= @per_cylinder(place.side)
}

// The places of the largest head are numbered from 0, cylinder by cylinder.
fn place_at(rank: Int) -> Place {
  require 0 <= rank < max_valves

  side: Side = if rank % 6 < 3 { :intake } else { :exhaust }
  Place { cylinder: rank / 6 + 1, side, number: rank % 3 + 1 }
}

spec fn rank_of(place: Place) -> Int {
  (place.cylinder - 1) * 6 + (if place.side == :intake { 0 } else { 3 }) + place.number - 1
}

// Lists each valve of the head once, cylinder by cylinder.
pub fn Layout.places(self) -> List<Place> {
  claim result.size <= max_valves
  claim every place: Place { result.has(place) == @has(place) }
  claim every j in 0..result.size {
    every i in 0..j { result[i] != result[j] }
  }

  var places = List<Place>()
  for rank in 0..max_valves {
    invariant every place: Place { places.has(place) == (@has(place) and rank_of(place) < rank) }

    place = place_at(rank)
    if @has(place) { places.push(place) }
  }

  places
}

pub fn Layout.per_bank(self) -> Int {
  if @has_two_banks { @cylinders.ceil_div(2) } else { @cylinders }
}

// Lists each bank's cylinders.
pub fn Layout.banks(self) -> List<List<Cylinder>> {
  cylinders = List.filled_by(@cylinders, index => Cylinder(index + 1))
  cylinders.chunks(@per_bank()).list().map(bank => bank.list())
}

// Returns the side that's drawn on top and the one below it. Two banks have their intakes between.
pub fn sides_of_bank(bank: Int) -> (Side, Side) {
  if bank == 0 { (:exhaust, :intake) } else { (:intake, :exhaust) }
}

// Gaps are measured along one camshaft and then the other, so that's the order to type them in.
pub fn Layout.along_camshafts(self) -> List<Place> {
  @places().sorted_by(place => place.side == :intake)
}

// Lists the valves in that order, starting after this one and going round until it's reached.
pub fn Layout.onward_from(self, place: Place) -> List<Place> {
  places = @along_camshafts()
  start = (places.find(place) else -1) + 1
  places[start..] + places[..start]
}
