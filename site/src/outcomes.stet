// What a plan means for each valve and for the shopping list, in the restorer's terms.
import ./head { Place }
import ./jobs { Valve, holder_of }
import ./lengths { Thickness }
import ./plans { Plan }

pub type Source = valve(Place) | spares | shop

// A shim to put in, and the gap that it will give.
pub data Fitting { thickness: Thickness, source: Source, gap: Int }

// `is_contested` says that a shim on hand would fit, but another valve needs it.
pub data Shortage { valve: Valve, is_contested: Bool, is_left_empty: Bool }

pub type Outcome = keeps | gets(Fitting) | no_size(Shortage)

pub fn outcome(plan: Plan, index: Size) -> Outcome {
  require index < plan.choices.size
  spec measured = plan.job.valves[index]
  claim if result is :keeps {
    not measured.shim.is_worn and measured.range.has(measured.gap)
  }

  claim if result is :gets(fitting) {
    plan.job.thickness_of(plan.choices[index]) == fitting.thickness
      and fitting.gap + fitting.thickness == measured.gap + measured.shim.thickness
      and measured.range.min <= fitting.gap <= measured.range.max
  }

  claim (result is :no_size(_)) == (plan.choices[index] is :no_size(_))
  claim if result is :no_size(shortage) { shortage.valve == measured }

  job = plan.job
  valve = job.valves[index]
  match plan.choices[index] {
    :reuse(shim) if shim == index => :keeps
    :reuse(shim) => {
      source: Source = if job.valves.get(shim) is some(donor) {
        :valve(donor.place)
      } else {
        :spares
      }

      :gets(fitting_for(valve, job.shim(shim).thickness, source))
    }
    :buy(size) => :gets(fitting_for(valve, size, :shop))
    :no_size(keeps_shim) => {
      is_contested = job.options(index).any(option => option is :reuse(_))
      :no_size(Shortage { valve, is_contested, is_left_empty: not keeps_shim })
    }
  }
}

fn fitting_for(valve: Valve, thickness: Thickness, source: Source) -> Fitting {
  Fitting { thickness, source, gap: valve.gap_with(thickness) }
}

// Returns none for a valve that isn't in the plan.
pub fn outcome_at(plan: Plan, place: Place) -> Outcome? {
  outcome(plan, try plan.job.valves.find_where(valve => valve.place == place))
}

// Returns none for a valve that gets no other shim.
pub fn new_shim_at(plan: Plan, place: Place) -> Thickness? {
  if outcome_at(plan, place) is some(:gets(fitting)) { fitting.thickness } else { none }
}

// Names every valve that gets no size.
pub fn shortages(plan: Plan) -> List<Shortage> {
  claim result.size == plan.choices.count(choice => choice is :no_size(_))
  claim every index in 0..plan.choices.size {
    if plan.choices[index] is :no_size(_) { result.any(it => it.valve == plan.job.valves[index]) }
  }

  var found = List<Shortage>()
  for index in 0..plan.choices.size {
    if outcome(plan, index) is :no_size(shortage) { found.push(shortage) }
  }

  found
}

// One shim of this size is to be bought for each of the valves.
pub data Purchase { size: Thickness, valves: List<Valve> }

// Returns the thinnest and the thickest shim that would do for all of these valves.
pub fn Purchase.window(self) -> (Int, Int) {
  windows = @valves.map(valve => valve.window())
  (windows.map(it => it.0).max() else @size, windows.map(it => it.1).min() else @size)
}

pub fn shopping_list(plan: Plan) -> List<Purchase> {
  var wanted = Map<Thickness, List<Valve>>()
  for index, choice in plan.choices {
    if choice is :buy(size) { wanted.get_or_insert(size, []).push(plan.job.valves[index]) }
  }

  wanted.map((size, valves) => Purchase { size, valves }).sorted_by(purchase => purchase.size)
}

pub type Destination = valve(Place) | spares | scrap

// Says where a shim that's on hand ends up.
pub fn destination_of(plan: Plan, shim: Size) -> Destination {
  if holder_of(plan.choices, shim) is some(holder) { return :valve(plan.job.valves[holder].place) }
  if plan.job.shim(shim).is_worn { :scrap } else { :spares }
}
