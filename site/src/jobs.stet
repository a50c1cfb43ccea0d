// What the planner is given, and which answers it may give.
import json { Json }
import ./head { Place, max_valves }
import ./lengths { Range, Thickness, max_gap, max_thickness }

pub data Shim { thickness: Thickness, is_worn: Bool = false }
pub Shim is Json

// A gap that's worked out for another shim can be beyond any that's measured, or below zero.
pub type Clearance = Int where -max_thickness <= it <= max_gap + max_thickness

// `gap` is the one with `shim` in place. If the valve is empty, that shim has since come out. If
// the shim is a stand-in, the gap is worked out from one that was measured with another.
pub data Valve {
  place: Place,
  gap: Clearance,
  shim: Shim,
  range: Range,
  is_empty: Bool = false,
  has_stand_in: Bool = false,
}

// A thicker shim takes up just that much more of the gap.
pub fn Valve.gap_with(self, thickness: Thickness) -> Int { @gap + @shim.thickness - thickness }

pub fn Valve.accepts(self, thickness: Thickness) -> Bool { @range.has(@gap_with(thickness)) }

// Returns the thinnest and the thickest shim that would do.
pub fn Valve.window(self) -> (Int, Int) {
  claim every thickness: Thickness { @accepts(thickness) == (result.0 <= thickness <= result.1) }

  space = @gap + @shim.thickness
  (space - @range.max, space - @range.min)
}

// `sizes` are the thicknesses that can be bought, as many of each as are needed. If the camshaft is
// turned between valves, an empty one ruins its lobe.
pub type Job {
  pub readonly valves: List<Valve>,
  pub readonly spares: List<Shim>,
  pub readonly sizes: List<Thickness>,
  pub readonly turns_camshaft: Bool,
} where valves.size <= max_valves
  claim are_in_different_places(@valves)

// The page names a valve by its place, so no two may have the same.
spec fn are_in_different_places(valves: [Valve]) -> Bool {
  every j in 0..valves.size {
    every i in 0..j { valves[i].place != valves[j].place }
  }
}

pub fn Job.new(valves: [Valve], spares: [Shim], sizes: [Thickness], turns_camshaft: Bool) -> Job {
  proved require are_in_different_places(valves)

  Job { valves, spares, sizes, turns_camshaft }
}

pub fn Job.without_turning(self) -> Job { Job { ..self, turns_camshaft: false } }

// Each physical shim has a number. Valve 0 has shim 0 and so on, and the spares come after those.
pub fn Job.shim_count(self) -> Int { @valves.size + @spares.size }

pub fn Job.shim(self, number: Size) -> Shim {
  if number < @valves.size { @valves[number].shim } else { @spares[number - @valves.size] }
}

// The shim that's gone from an empty valve keeps its number, but no valve can have it.
pub fn Job.is_usable(self, number: Size) -> Bool {
  not @shim(number).is_worn and not (number < @valves.size and @valves[number].is_empty)
}

pub fn Job.empty_valves(self) -> List<Int> {
  claim every valve: Int {
    result.has(valve) == (0 <= valve < @valves.size and @valves[valve].is_empty)
  }

  var empty = List<Int>()
  for index, valve in @valves {
    if valve.is_empty { empty.push(index) }
  }

  empty
}

// What a valve ends up with. One that reuses its own shim stays as it is. One that gets no size
// either keeps its wrong shim for now, or is left empty.
pub type Choice = reuse(shim: Size) | buy(Thickness) | no_size(keeps_shim: Bool)

// Returns the number of the shim on hand that a valve holds in the end.
pub fn held_shim(valve: Size, choice: Choice) -> Size? {
  match choice {
    :reuse(number) => number
    :no_size(true) => valve
    :buy(_) | :no_size(false) => none
  }
}

// Returns the valve that holds a shim in the end, or none if it's left over.
pub fn holder_of(choices: [Choice], shim: Size) -> Size? {
  for valve, choice in choices {
    if held_shim(valve, choice) == shim { return valve }
  }

  none
}

pub fn Job.allows(self, valve: Size, choice: Choice) -> Bool {
  match choice {
    :reuse(number) => number < @shim_count()
      and @is_usable(number)
      and @valves[valve].accepts(@shim(number).thickness)
    :buy(size) => @sizes.has(size) and @valves[valve].accepts(size)
    :no_size(true) => @is_usable(valve)
    :no_size(false) => not (@turns_camshaft and @is_usable(valve))
  }
}

// Lists all that one valve could get, if no other valve wanted anything.
pub fn Job.options(self, valve: Size) -> List<Choice> {
  require valve < @valves.size
  claim every choice: Choice { result.has(choice) == @allows(valve, choice) }

  on_hand = List.filled_by(@shim_count(), number => Choice.reuse(number))
  on_sale = @sizes.map(size => Choice.buy(size))
  prove every number: Size {
    if number < @shim_count() { on_hand[number] == :reuse(number) }
  }

  all = on_hand + on_sale + [Choice.no_size(true), :no_size(false)]
  prove every choice: Choice {
    if @allows(valve, choice) { all.has(choice) }
  }

  all.filter(choice => @allows(valve, choice))
}

// Whether there's an allowed choice for each valve, and no two of them take the same shim.
pub fn Job.is_workable(self, choices: [Choice]) -> Bool {
  claim result == is_workable(self, choices)

  if choices.size != @valves.size { return false }
  for valve, choice in choices {
    if not @allows(valve, choice) { return false }
    shim = held_shim(valve, choice) else continue
    for earlier in 0..valve {
      if held_shim(earlier, choices[earlier]) == shim { return false }
    }
  }

  true
}

pub spec fn is_workable(job: Job, choices: [Choice]) -> Bool {
  choices.size == job.valves.size
    and (every valve in 0..choices.size { job.allows(valve, choices[valve]) })
    and shares_no_shim(choices)
}

pub spec fn shares_no_shim(choices: [Choice]) -> Bool {
  every later in 0..choices.size {
    every earlier in 0..later {
      if held_shim(later, choices[later]) is some(shim) {
        held_shim(earlier, choices[earlier]) != shim
      }
    }
  }
}

pub fn Job.thickness_of(self, choice: Choice) -> Thickness? {
  match choice {
    :reuse(number) => @shim(number).thickness
    :buy(size) => size
    :no_size(_) => none
  }
}
