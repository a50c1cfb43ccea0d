// What a plan means for each valve and for the shopping list, in the restorer's terms.
import json { Json }
import ./head { Place }
import ./jobs { Shim, Valve, holder_of }
import ./lengths { Thickness }
import ./plans { Plan }

pub type Source = valve(Place) | spares | shop
pub Source is Json

// A shim to put in, and the gap that it will give.
pub data Fitting { thickness: Thickness, source: Source, gap: Int }

// `is_contested` says that a shim on hand would fit, but another valve needs it. `is_held_back`
// says that such a shim stays in a valve which has no size itself.
pub data Shortage {
  valve: Valve,
  is_contested: Bool,
  is_left_empty: Bool,
  is_held_back: Bool = false,
}

pub type Outcome = keeps | gets(Fitting) | no_size(Shortage)

// Whether this is the shim that the plan gives the valve: a sound one, which is where the source
// says and is that thick. The gap that it gives is in range.
pub spec fn is_planned_fitting(plan: Plan, index: Int, fitting: Fitting) -> Bool {
  (valves, spares) = (plan.job.valves, plan.job.spares)
  valve = valves.get(index) else return false
  choice = plan.choices[index]
  shim = Shim { thickness: fitting.thickness, is_worn: false }
  is_at_source = match fitting.source {
    :valve(place) => choice is :reuse(number)
      and number != index
      and valves.get(number) is some(donor)
      and donor.place == place
      and donor.shim == shim
      and not donor.is_empty
    :spares => choice is :reuse(number) and spares.get(number - valves.size) == shim
    :shop => choice == :buy(fitting.thickness) and plan.job.sizes.has(fitting.thickness)
  }

  is_at_source
    and fitting.gap + fitting.thickness == valve.gap + valve.shim.thickness
    and valve.range.min <= fitting.gap <= valve.range.max
}

// Whether this is just what the page may say of a valve that gets no size.
spec fn is_true_shortage(plan: Plan, index: Int, shortage: Shortage) -> Bool {
  valve = plan.job.valves.get(index) else return false
  is_any_on_hand = any number in 0..plan.job.shim_count() {
    plan.job.is_usable(number) and valve.accepts(plan.job.shim(number).thickness)
  }

  is_any_held_back = any number, other in plan.job.valves {
    plan.choices[number] == :no_size(true) and valve.accepts(other.shim.thickness)
  }

  shortage.valve == valve
    and plan.choices[index] == :no_size(not shortage.is_left_empty)
    and shortage.is_left_empty
      == (valve.is_empty or valve.shim.is_worn or plan.choices.has(:reuse(index)))
    and shortage.is_contested == is_any_on_hand
    and shortage.is_held_back == is_any_held_back
}

pub fn outcome(plan: Plan, index: Size) -> Outcome {
  require index < plan.choices.size
  spec measured = plan.job.valves[index]
  claim if result is :keeps {
    not measured.is_empty and not measured.shim.is_worn and measured.range.has(measured.gap)
  }

  claim (result is :no_size(_)) == (plan.choices[index] is :no_size(_))
  claim (result is :keeps) == (plan.choices[index] == :reuse(index))
  claim if result is :gets(fitting) { is_planned_fitting(plan, index, fitting) }
  claim if result is :no_size(shortage) { is_true_shortage(plan, index, shortage) }

  job = plan.job
  valve = job.valves[index]
  match plan.choices[index] {
    :reuse(shim) if shim == index => :keeps
    :reuse(shim) => {
      source: Source = if job.valves.get(shim) is some(donor) {
        :valve(donor.place)
      } else {
        :spares
      }

      :gets(fitting_for(valve, job.shim(shim).thickness, source))
    }
    :buy(size) => :gets(fitting_for(valve, size, :shop))
    :no_size(keeps_shim) => {
      options = job.options(index)
      is_contested = options.any(option => option is :reuse(_))
      is_held_back =
        options.any(option => option is :reuse(shim) and plan.choices.get(shim) == :no_size(true))
      :no_size(Shortage { valve, is_contested, is_left_empty: not keeps_shim, is_held_back })
    }
  }
}

fn fitting_for(valve: Valve, thickness: Thickness, source: Source) -> Fitting {
  Fitting { thickness, source, gap: valve.gap_with(thickness) }
}

// Returns none for a valve that isn't in the plan.
pub fn outcome_at(plan: Plan, place: Place) -> Outcome? {
  claim (result is none) == not plan.job.valves.any(valve => valve.place == place)
  claim every index, valve in plan.job.valves {
    if valve.place == place { result == outcome(plan, index) }
  }

  outcome(plan, try plan.job.valves.find_where(valve => valve.place == place))
}

pub spec fn planned_shim(plan: Plan, place: Place) -> Thickness? {
  index = plan.job.valves.find_where(valve => valve.place == place) else return none
  match plan.choices[index] {
    :reuse(shim) if shim != index => plan.job.shim(shim).thickness
    :buy(size) => size
    else => none
  }
}

// Returns none for a valve that gets no other shim.
pub fn new_shim_at(plan: Plan, place: Place) -> Thickness? {
  claim result == planned_shim(plan, place)

  if outcome_at(plan, place) is some(:gets(fitting)) { fitting.thickness } else { none }
}

// Names every valve that gets no size.
pub fn shortages(plan: Plan) -> List<Shortage> {
  claim result.size == plan.choices.count(choice => choice is :no_size(_))
  claim every index in 0..plan.choices.size {
    if plan.choices[index] is :no_size(_) { result.any(it => it.valve == plan.job.valves[index]) }
  }

  claim every shortage in result {
    any index in 0..plan.choices.size { is_true_shortage(plan, index, shortage) }
  }

  var found = List<Shortage>()
  for index in 0..plan.choices.size {
    if outcome(plan, index) is :no_size(shortage) { found.push(shortage) }
  }

  found
}

// One shim of this size is to be bought for each of the valves.
pub data Purchase { size: Thickness, valves: List<Valve> }

// Returns the thinnest and the thickest shim that would do for all of these valves.
pub fn Purchase.window(self) -> (Int, Int) {
  claim if not @valves.is_empty() {
    every thickness: Thickness {
      (result.0 <= thickness <= result.1) == every valve in @valves { valve.accepts(thickness) }
    }
  }

  windows = @valves.map(valve => valve.window())
  (windows.map(it => it.0).max() else @size, windows.map(it => it.1).min() else @size)
}

// The valves for which the plan buys this size, among the first `count`.
spec fn buyers(plan: Plan, size: Thickness, count: Int) -> [Valve] {
  require 0 <= count <= plan.choices.size
  claim every valve in result { plan.job.sizes.has(size) and valve.accepts(size) }
  claim every index in 0..count {
    if plan.choices[index] == :buy(size) { result.has(plan.job.valves[index]) }
  }

  range_list(0, count)
    .filter(index => plan.choices[index] == :buy(size))
    .map(index => plan.job.valves[index])
}

// Has a line for each size that the plan buys, thinnest first, with just the valves that get it.
pub fn shopping_list(plan: Plan) -> List<Purchase> {
  claim every size: Thickness {
    result.any(it => it.size == size) == plan.choices.has(:buy(size))
  }

  claim every j in 0..result.size {
    every i in 0..j { result[i].size < result[j].size }
  }

  claim every purchase in result {
    purchase.valves == buyers(plan, purchase.size, plan.choices.size)
  }

  // Nothing is bought that no valve needs, that isn't for sale, or that doesn't fit.
  claim every purchase in result { not purchase.valves.is_empty() }
  claim every purchase in result { plan.job.sizes.has(purchase.size) }
  claim every purchase in result {
    every valve in purchase.valves { valve.accepts(purchase.size) }
  }

  var wanted = Map<Thickness, List<Valve>>()
  for index, choice in plan.choices {
    invariant every size: Thickness { wanted.has(size) == plan.choices[..index].has(:buy(size)) }
    invariant every size: Thickness { (wanted.get(size) else []) == buyers(plan, size, index) }
    invariant every _, valves in wanted { not valves.is_empty() }

    if choice is :buy(size) { wanted.get_or_insert(size, []).push(plan.job.valves[index]) }
  }

  wanted.map((size, valves) => Purchase { size, valves }).sorted_by(purchase => purchase.size)
}

pub type Destination = valve(Place) | spares | scrap

// Only a worn shim is scrapped, and only a sound one that no valve wants goes among the spares.
pub spec fn is_planned_destination(plan: Plan, shim: Size, destination: Destination) -> Bool {
  if shim >= plan.job.shim_count() { return false }
  is_worn = plan.job.shim(shim).is_worn
  stays_put = shim < plan.choices.size and plan.choices[shim] == :no_size(true)
  match destination {
    :valve(place) => not is_worn and any holder, valve in plan.job.valves {
      valve.place == place
        and (plan.choices[holder] == :reuse(shim) or (holder == shim and stays_put))
    }
    :spares => not is_worn and not stays_put and not plan.choices.has(:reuse(shim))
    :scrap => is_worn
  }
}

// Says where a shim that's on hand ends up.
pub fn destination_of(plan: Plan, shim: Size) -> Destination {
  claim is_planned_destination(plan, shim, result)

  if holder_of(plan.choices, shim) is some(holder) { return :valve(plan.job.valves[holder].place) }
  if plan.job.shim(shim).is_worn { :scrap } else { :spares }
}
