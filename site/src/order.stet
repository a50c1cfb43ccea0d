// Why a step comes when it does, and which heading it's printed under.
import ./head { Place }
import ./instructions { Run, Step }
import ./jobs { Valve }
import ./operations { Operation, donor_of, is_in_ring }
import ./plans { Plan }
import ./stand_ins {
  FreeShims, awaits_stand_in, counts_the_free, leaves_none_waiting, stand_in_for,
}

// Of the steps that can be done, the next is the one whose reason comes first here. Those that lend
// a stand-in or wait for one arise only if the camshaft is turned between valves.
pub type Reason =
  // A valve that was empty from the start gets a stand-in as soon as one is free.
  | lends_to_empty
  // A shim that has just come out goes straight to its new valve.
  | passes_on
  // The work that needs no shopping comes before the work that does.
  | from_spares
  | lends_to_ring
  | opens_ring
  | from_shop
  // A ring with no stand-in waits for the new shims, since that work may free one.
  | ring_waits
  // A valve with no size gives up its shim last.
  | lends_to_worn
  | leaves_empty
  // This would empty a valve whose new shim can be freed first, so something else always goes
  // first.
  | too_early

// Of those with the same reason, the least `turn` goes first, and then the first valve.
pub data Rank { reason: Reason, turn: Int = 0 }

pub fn Rank.sort_key(self) -> (Int, Int) { (Int(@reason), @turn) }

// Returns the valve for `:lends_to_empty`, if there's one. Such a loan is no work of the plan's, so
// it's asked for before the operations are ranked.
pub fn empty_valve_to_lend_to(plan: Plan, done: [Step], free: FreeShims) -> Valve? {
  proved require counts_the_free(free, plan, done)
  claim if result is none { leaves_none_waiting(plan, done) }
  claim if result is some(valve) {
    plan.job.turns_camshaft
      and free.best_for(valve) is not none
      and any index, it in plan.job.valves { it == valve and awaits_stand_in(plan, done, index) }
  }

  if not plan.job.turns_camshaft { return none }
  var waiting = List<Valve>()
  for index, valve in plan.job.valves {
    invariant every it in waiting {
      free.best_for(it) is not none and any seen in 0..index {
        plan.job.valves[seen] == it and awaits_stand_in(plan, done, seen)
      }
    }

    invariant every seen in 0..index {
      not waiting.is_empty()
        or not awaits_stand_in(plan, done, seen)
        or free.best_for(plan.job.valves[seen]) is none
    }

    if awaits_stand_in(plan, done, index) and free.best_for(valve) is not none {
      waiting.push(valve)
    }
  }

  waiting.min_by(turn_to_borrow)
}

// `need_not_wait` has the valves that open a ring for which no stand-in will turn up.
pub fn rank_of(
  plan: Plan,
  done: [Step],
  free: FreeShims,
  need_not_wait: [Place],
  operation: Operation,
) -> Rank {
  claim if operation.puts_in() and plan.choices[operation.valve] is :buy(_) {
    result.reason == :from_shop
  }

  index = operation.valve
  valve = plan.job.valves[index]
  choice = plan.choices[index]
  is_turned = plan.job.turns_camshaft
  if operation.puts_in() {
    if donor_of(plan.choices, index) is not none { return Rank { reason: :passes_on } }

    // A valve that the camshaft would be turned on while it's empty gets its shim first.
    is_at_risk = is_turned and valve.is_empty and stand_in_for(done, valve.place) is none
    reason: Reason = if choice is :buy(_) { :from_shop } else { :from_spares }
    return Rank { reason, turn: if is_at_risk { 0 } else { 1 } }
  }

  has_size = choice is not :no_size(_)
  if has_size and not is_in_ring(plan.choices, index) { return Rank { reason: :too_early } }
  stand_in = if is_turned { free.best_for(valve) } else { none }
  if not has_size {
    if stand_in is none { return Rank { reason: :leaves_empty } }
    return Rank { reason: :lends_to_worn, turn: turn_to_borrow(valve) }
  }

  // A ring is opened at the valve that takes the thickest stand-in.
  if stand_in is some(thickness) { return Rank { reason: :lends_to_ring, turn: -thickness } }
  waits = is_turned and not need_not_wait.has(valve.place)
  Rank { reason: if waits { :ring_waits } else { :opens_ring } }
}

// The valve with the most room chooses its stand-in first. A shim that's too thin for it may still
// do for the next, so as many as possible get one.
fn turn_to_borrow(valve: Valve) -> Int { -(valve.gap + valve.shim.thickness) }

// Which shims come free depends on the loans along the way, so only a trial, in which every ring
// waits, shows which would wait in vain. Returns the valves that open those.
pub fn rings_that_wait_in_vain(plan: Plan, trial: [Run]) -> List<Place> {
  if not plan.job.turns_camshaft { return [] }
  trial.filter(run => run.heading == :ring).map(run => run.steps[0].place)
}

// What's printed above a run of steps.
pub type Heading =
  | stand_in_for_empty
  | spare
  | ring_with_stand_in
  | ring
  | new_shims
  | stand_in_for_worn
  | left_empty

// A loan that follows the new shims had to wait for that work to free its stand-in, so it stays
// under their heading. A step that passes a shim on never begins a run.
pub table heading_for(reason: Reason, previous: Heading?) -> Heading {
  :lends_to_empty or :lends_to_ring | some(:new_shims)       => :new_shims
  :lends_to_empty                   | _                      => :stand_in_for_empty
  :from_spares                      | _                      => :spare
  :lends_to_ring                    | _                      => :ring_with_stand_in
  :from_shop                        | _                      => :new_shims
  :lends_to_worn                    | _                      => :stand_in_for_worn
  :leaves_empty                     | _                      => :left_empty
  :opens_ring or :ring_waits or :passes_on or :too_early | _ => :ring
}
