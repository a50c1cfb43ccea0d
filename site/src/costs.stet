// What makes one plan better than another.
import ./jobs { Choice, Job }
import ./lengths { max_gap }

// Plans are ranked by these counts, in this order. A move is a shim that's put into a valve.
pub data Tally { unsolved: Int, purchases: Int, moves: Int }

pub fn Tally.is_no_worse_than(self, other: Tally) -> Bool {
  (@unsolved, @purchases, @moves) <= (other.unsolved, other.purchases, other.moves)
}

pub fn is_move(valve: Int, choice: Choice) -> Bool {
  match choice {
    :reuse(number) => number != valve
    :buy(_) => true
    :no_size(_) => false
  }
}

pub fn tally(choices: [Choice]) -> Tally {
  var counts = Tally { unsolved: 0, purchases: 0, moves: 0 }
  for valve, choice in choices {
    if choice is :no_size(_) { counts.unsolved += 1 }
    if choice is :buy(_) { counts.purchases += 1 }
    if is_move(valve, choice) { counts.moves += 1 }
  }

  counts
}

// The ranking as one number, for the search. Each cost is more than all the lesser ones can add up
// to on the largest head, so no saving further down the ranking can outweigh it.
const unsolved_cost = 810_000_000
const purchase_cost = 11_000_000
const move_cost = 150_000

pub fn cost(job: Job, valve: Size, choice: Choice) -> Int {
  (if choice is :no_size(_) { unsolved_cost } else { 0 })
    + (if choice is :buy(_) { purchase_cost } else { 0 })
    + (if is_move(valve, choice) { move_cost } else { 0 })
    + tie_break(job, valve, choice)
}

// Among equal plans, gaps near the middle of their range are best, since they can drift either way.
// Emptying a valve that has no size counts as much as the worst gap.
fn tie_break(job: Job, valve: Size, choice: Choice) -> Int {
  if choice is :no_size(false) { return max_gap }
  thickness = job.thickness_of(choice) else return 0
  range = job.valves[valve].range
  (2 * job.valves[valve].gap_with(thickness) - range.min - range.max).abs()
}
