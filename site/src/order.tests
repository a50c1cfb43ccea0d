import ./head { Layout }
import ./helpers { SmallJob, sound }
import ./jobs { Choice, Job }
import ./lengths { Range, Thickness }
import ./operations { next_operation }

// The camshaft isn't turned in these plans, so the order doesn't depend on what has been borrowed.
fn swap_order(plan: Plan) -> List<Operation> {
  (empty, free) = (plan.job.empty_valves(), FreeShims(plan))
  var done = List<Operation>()
  loop {
    next =
      next_operation(plan.choices, empty, done, it => rank_of(plan, [], free, [], it).sort_key())
    done.push(next else return done)
  }
}

fn thickness_of(shim: Int) -> Thickness { 3000 + 100 * shim }

// Returns a job in which only its choice fits each valve.
fn job_for(choices: [Choice], empty: [Int]) -> Job {
  places = Layout { cylinders: 12 }.places()
  valves = List.filled_by(choices.size, index => {
    fitting = match choices[index] {
      :reuse(shim) => thickness_of(shim)
      :buy(size) => size
      :no_size(_) => 9000
    }

    Valve {
      place: places[index],
      gap: 175 + fitting - thickness_of(index),
      shim: sound(thickness_of(index)),
      range: Range { min: 150, max: 200 },
      is_empty: empty.has(index),
    }
  })

  Job(valves, [sound(thickness_of(choices.size))], [2500], false)
}

fn described(choices: [Choice], empty: List<Int> = []) -> List<Text> {
  plan = Plan(job_for(choices, empty))
  expect plan.choices == choices
  swap_order(plan).map(operation => "{operation.work.name} {operation.valve}")
}

test "valves that keep their shims aren't touched" {
  expect described([:reuse(0), :no_size(true)]).is_empty()
}

test "a chain starts where the spare goes in, and follows each shim that comes out" {
  expect described([:reuse(2), :reuse(3), :reuse(1)]) == ["swap 1", "swap 2", "swap 0"]
}

test "a ring is opened by emptying one valve, which is filled last" {
  expect described([:reuse(1), :reuse(2), :reuse(0)])
    == ["take_out 0", "swap 2", "swap 1", "put_in 0"]
}

test "nothing comes out of a valve that's empty" {
  expect described([:reuse(1), :reuse(3), :no_size(false)], empty: [0, 2]) == ["swap 1", "put_in 0"]
}

test "spares come first, then rings, then purchases, and valves that stay empty last" {
  choices: List<Choice> = [:no_size(false), :reuse(0), :buy(2500), :reuse(4), :reuse(3), :reuse(6)]
  expect described(choices)
    == ["swap 5", "take_out 3", "swap 4", "put_in 3", "swap 2", "take_out 0", "swap 1"]
}

test "following the steps with real shims leaves every valve as planned" (small: SmallJob) {
  plan = Plan(small.job(16))
  count = plan.choices.size
  bought = -1
  var in_valves: List<Int?> = List.filled_by(count, valve => some(valve))
  empty = plan.job.empty_valves()
  for valve in empty { in_valves[valve] = none }
  var on_bench: List<Int> = List.filled_by(plan.job.spares.size, spare => count + spare)
  for operation in swap_order(plan) {
    if operation.takes_out() {
      on_bench.push(in_valves[operation.valve].take() else panic("it's empty"))
    }

    if operation.puts_in() {
      expect in_valves[operation.valve] is none
      in_valves[operation.valve] = match plan.choices[operation.valve] {
        :reuse(shim) => on_bench.remove(on_bench.find(shim) else panic("it's not on the bench"))
        else => bought
      }
    }

    // Apart from the valves that get no size or were empty, only one ever stands empty.
    waiting = List.filled_by(
      count,
      at => in_valves[at] is none and plan.choices[at] is not :no_size(_) and not empty.has(at),
    )
    expect waiting.count(it => it) <= 1
  }

  for valve, choice in plan.choices {
    expect in_valves[valve] == match choice {
      :reuse(shim) => some(Int(shim))
      :buy(_) => some(bought)
      :no_size(true) => some(Int(valve))
      :no_size(false) => none
    }
  }
}
