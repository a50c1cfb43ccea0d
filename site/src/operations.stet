// Which of a plan's work can be done at the engine, given what's done already. order.stet says
// which comes first. Throughout, `empty` lists the valves that have no shim before any work is
// done.
import ./costs { is_move }
import ./jobs { Choice, held_shim, shares_no_shim }

// A swap takes a valve's shim out and puts its new one in at once. The other two are its halves,
// for a valve that has to stand empty.
pub type Work = swap | take_out | put_in

// The plan's own work on one valve. Each becomes a step, once its shims and any stand-in are named.
pub data Operation { valve: Size, work: Work }

pub fn Operation.takes_out(self) -> Bool { @work != :put_in }

pub fn Operation.puts_in(self) -> Bool { @work != :take_out }

pub fn is_opened(empty: [Int], done: [Operation], valve: Int) -> Bool {
  empty.has(valve) or done.any(operation => operation.valve == valve and operation.takes_out())
}

pub fn is_filled(done: [Operation], valve: Int) -> Bool {
  done.any(operation => operation.valve == valve and operation.puts_in())
}

// Returns the other valve whose shim this one gets, if there is one.
pub fn donor_of(choices: [Choice], valve: Size) -> Size? {
  :reuse(shim) = choices[valve] else return none
  if shim < choices.size and shim != valve { shim } else { none }
}

// A shim comes out only once, and only if the plan wants it out. One goes in only once, into an
// empty valve, and not while it's still in another.
pub fn can_do(choices: [Choice], empty: [Int], done: [Operation], operation: Operation) -> Bool {
  valve = operation.valve
  choice = choices.get(valve) else return false
  can_take_out = held_shim(valve, choice) != valve and not is_opened(empty, done, valve)
  is_in_hand = donor_of(choices, valve) is not some(donor) or is_opened(empty, done, donor)
  can_put_in = is_move(valve, choice) and is_in_hand and not is_filled(done, valve)
  match operation.work {
    :swap => can_take_out and can_put_in
    :take_out => can_take_out
    :put_in => can_put_in and is_opened(empty, done, valve)
  }
}

// Returns the operation of least rank that can be done now, or none once nothing is left undone.
pub fn next_operation(
  choices: [Choice],
  empty: [Int],
  done: [Operation],
  rank: fn(Operation) -> (Int, Int),
) -> Operation? {
  proved require shares_no_shim(choices)
  claim if result is some(operation) { can_do(choices, empty, done, operation) }
  claim if result is none {
    every valve in 0..choices.size {
      (held_shim(valve, choices[valve]) == valve or is_opened(empty, done, valve))
        and (not is_move(valve, choices[valve]) or is_filled(done, valve))
    }
  }

  if possible_operations(choices, empty, done).min_by(rank) is some(operation) { return operation }

  // Nothing can be done any more, so every shim that's wanted is out, and so every one is in too.
  prove every valve in 0..choices.size {
    not can_do(choices, empty, done, Operation { valve, work: :take_out })
  }

  prove every valve in 0..choices.size {
    not can_do(choices, empty, done, Operation { valve, work: :put_in })
  }

  none
}

fn possible_operations(choices: [Choice], empty: [Int], done: [Operation]) -> List<Operation> {
  claim every operation: Operation {
    result.has(operation) == can_do(choices, empty, done, operation)
  }

  var operations = List<Operation>()
  for valve in 0..choices.size {
    invariant every operation: Operation {
      operations.has(operation)
        == (operation.valve < valve and can_do(choices, empty, done, operation))
    }

    for work in [Work.swap, :take_out, :put_in] {
      if can_do(choices, empty, done, Operation { valve, work }) {
        operations.push(Operation { valve, work })
      }
    }
  }

  operations
}

// In a ring each valve waits for the next one's shim, so one of them has to be emptied first.
pub fn is_in_ring(choices: [Choice], valve: Size) -> Bool {
  var at = valve
  for _ in 0..choices.size {
    at = donor_of(choices, at) else return false
    if at == valve { return true }
  }

  false
}
