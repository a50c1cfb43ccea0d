// What makes one plan better than another.
import ./head { max_valves }
import ./jobs { Choice, Job, is_workable }
import ./lengths { max_gap }

// Plans are ranked by these counts, in this order. `left_empty` counts the valves that end up with
// no shim, and a move is a shim that's put into a valve.
pub data Tally { unsolved: Int, purchases: Int, left_empty: Int, moves: Int }

pub fn Tally.is_no_worse_than(self, other: Tally) -> Bool {
  (@unsolved, @purchases, @left_empty, @moves)
    <= (other.unsolved, other.purchases, other.left_empty, other.moves)
}

pub fn is_move(valve: Int, choice: Choice) -> Bool {
  match choice {
    :reuse(number) => number != valve
    :buy(_) => true
    :no_size(_) => false
  }
}

pub fn tally(choices: [Choice]) -> Tally {
  claim result.unsolved == choices.count(choice => choice is :no_size(_))
  claim result.purchases == choices.count(choice => choice is :buy(_))
  claim result.left_empty == choices.count(choice => choice is :no_size(false))
  claim result.moves == moves_in(choices, choices.size)

  var moves = 0
  for valve, choice in choices {
    if is_move(valve, choice) { moves += 1 }
  }

  Tally {
    unsolved: choices.count(choice => choice is :no_size(_)),
    purchases: choices.count(choice => choice is :buy(_)),
    left_empty: choices.count(choice => choice is :no_size(false)),
    moves,
  }
}

// The moves into the first `count` valves.
spec fn moves_in(choices: [Choice], count: Int) -> Int {
  require 0 <= count <= choices.size
  decreases count
  claim 0 <= result <= count

  if count == 0 { return 0 }
  moves_in(choices, count - 1) + if is_move(count - 1, choices[count - 1]) { 1 } else { 0 }
}

// The ranking as one number. Each cost is more than all the lesser ones can add up to on the
// largest head, so no saving further down the ranking can outweigh it.
const unsolved_cost = 60_000_000_000
const purchase_cost = 810_000_000
const empty_cost = 11_000_000
const move_cost = 150_000

pub fn cost(job: Job, valve: Size, choice: Choice) -> Int {
  (if choice is :no_size(_) { unsolved_cost } else { 0 })
    + (if choice is :buy(_) { purchase_cost } else { 0 })
    + (if choice is :no_size(false) { empty_cost } else { 0 })
    + (if is_move(valve, choice) { move_cost } else { 0 })
    + tie_break(job, valve, choice)
}

// The search has only 32 bits. Serving one more valve sets off one chain of swaps, which ends in at
// most one purchase, so it finds the same plans if an unsolved valve costs just two purchases.
pub fn search_cost(job: Job, valve: Size, choice: Choice) -> u32 {
  if job.turns_camshaft { return light_cost(job, valve, choice) }
  discount = if choice is :no_size(_) { unsolved_cost - 2 * purchase_cost } else { 0 }
  u32(cost(job, valve, choice) - discount)
}

// If the camshaft is turned, a valve may have no fallback, and then all the valves together have to
// cost less than one forbidden choice. A chain of swaps also empties at most one valve, so each
// rank need only outweigh one of the next, and the moves.
fn light_cost(job: Job, valve: Size, choice: Choice) -> u32 {
  weight = match choice {
    :reuse(_) => 0
    :buy(_) => 2
    :no_size(true) => 3
    :no_size(false) => 4
  }

  moves = Int(is_move(valve, choice))
  u32(weight * empty_cost + moves * move_cost + tie_break(job, valve, choice))
}

// Among equal plans, gaps near the middle of their range are best, since they can drift either way.
fn tie_break(job: Job, valve: Size, choice: Choice) -> Int {
  thickness = job.thickness_of(choice) else return 0
  range = job.valves[valve].range
  (2 * job.valves[valve].gap_with(thickness) - range.min - range.max).abs()
}

// The cost of the first `count` valves' choices.
pub spec fn total_cost(job: Job, choices: [Choice], count: Int) -> Int {
  require 0 <= count <= choices.size
  decreases count

  if count == 0 { return 0 }
  total_cost(job, choices, count - 1) + cost(job, count - 1, choices[count - 1])
}

// A total is its four counts, each times its cost, and a little for the tie breaks.
proof fn total_follows_counts(job: Job, choices: [Choice], count: Int) {
  require is_workable(job, choices) and 0 <= count <= choices.size

  spec counted = unsolved_cost * choices[..count].count(choice => choice is :no_size(_))
    + purchase_cost * choices[..count].count(choice => choice is :buy(_))
    + empty_cost * choices[..count].count(choice => choice is :no_size(false))
    + move_cost * moves_in(choices, count)
  claim counted <= total_cost(job, choices, count) <= counted + count * max_gap

  if count > 0 { total_follows_counts(job, choices, count - 1) }
}

pub proof fn cheaper_is_no_worse(job: Job, ours: [Choice], other: [Choice]) {
  require is_workable(job, ours) and is_workable(job, other)
  require total_cost(job, ours, ours.size) <= total_cost(job, other, other.size)
  claim tally(ours).is_no_worse_than(tally(other))

  total_follows_counts(job, ours, ours.size)
  total_follows_counts(job, other, other.size)
}

// Another choice for one valve changes the moves by that valve's alone.
pub proof fn moves_with(choices: [Choice], valve: Size, choice: Choice) {
  require valve < choices.size <= max_valves
  claim tally(choices.with_item_at(valve, choice)).moves - Int(is_move(valve, choice))
    == tally(choices).moves - Int(is_move(valve, choices[valve]))

  first_moves_with(choices, valve, choice, choices.size)
}

proof fn first_moves_with(choices: [Choice], valve: Size, choice: Choice, count: Int) {
  require valve < choices.size and 0 <= count <= choices.size

  spec added = Int(is_move(valve, choice)) - Int(is_move(valve, choices[valve]))
  claim moves_in(choices.with_item_at(valve, choice), count)
    == moves_in(choices, count) + if valve < count { added } else { 0 }

  if count > 0 { first_moves_with(choices, valve, choice, count - 1) }
}
