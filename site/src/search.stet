// Looks for the cheapest choices, as an assignment problem. Each valve is a row. Each shim on hand
// is a column, and so is each valve's fallback, which is the best that it can do without one.
import graph
import ./costs { search_cost }
import ./jobs { Choice, Job, held_shim }

// This is dearer than any way round it, so it's never picked.
const forbidden_cost = u32.max_value()

pub fn cheapest_choices(job: Job) -> List<Choice> {
  if not job.turns_camshaft { return assign(job) }

  // Turning the camshaft only rules plans out, so it needn't change one that's still allowed.
  usual = assign(job.without_turning())
  if job.is_workable(usual) { usual } else { assign(job) }
}

fn assign(job: Job) -> List<Choice> {
  rows = job.valves.size
  columns = job.shim_count() + rows
  var cells = List<Choice?>.filled(rows * columns, none)
  var costs = List.filled(rows * columns, forbidden_cost)
  for valve in 0..rows {
    for choice in job.options(valve) {
      cell = valve * columns + (held_shim(valve, choice) else job.shim_count() + valve)
      choice_cost = search_cost(job, valve, choice)
      if choice_cost < costs[cell] { (cells[cell], costs[cell]) = (choice, choice_cost) }
    }
  }

  picked = graph.min_cost_assignment(rows, columns, costs)
  List.filled_by(rows, valve => {
    column = picked[valve] else panic("there are more columns than rows")
    cells[valve * columns + column] else panic("every valve has a fallback or its own shim")
  })
}
