// Takes finished work into the sheet, so that the next plan starts from the engine as it is now.
import ./head { Place }
import ./instructions { Instruction, runs_of }
import ./jobs { Shim }
import ./lengths { write_length }
import ./outcomes { new_shim_at }
import ./plans { Plan }
import ./sheets { Reading, Sheet }

// Why the ticks don't say which shim is in each valve.
pub type Obstacle =
  | stale_ticks
  | out_of_order(step: Int)
  | still_empty(Place)
  | measured_but_not_ticked(step: Int)

// Only the ticked steps count, so a job can be recorded while some shims are still on order.
pub fn next_round(sheet: Sheet) -> Sheet {
  plan = Plan(sheet.job())
  steps = runs_of(plan).flat_map(run => run.instructions)
  done = steps.filter(step => sheet.ticked.has(step.change()))
  changes = done.map(step => step.change())
  if sheet.ticked.any(change => not changes.has(change)) { fail Obstacle.stale_ticks }

  var next = Sheet { ..sheet, ticked: [], rechecks: Map() }
  for step in steps {
    if done.has(step) {
      if skips_a_step(done, step) { fail Obstacle.out_of_order(step.number) }
      if is_left_empty(done, step.place) { fail Obstacle.still_empty(step.place) }
      carry_out(edit next, step)
    } else if step.fitting is some(fitting) {
      is_measured = not sheet.gap_afterward(step.place, fitting.thickness).is_blank()
      if is_measured { fail Obstacle.measured_but_not_ticked(step.number) }
    }
  }

  for place in sheet.layout.places() {
    gap = sheet.gap_afterward(place, new_shim_at(plan, place))
    if not gap.is_blank() { next.readings.get_or_insert(place, Reading {}).gap = gap }
  }

  next
}

fn is_opened(done: [Instruction], place: Place) -> Bool {
  done.any(step => step.place == place and step.removal is not none)
}

fn is_left_empty(done: [Instruction], place: Place) -> Bool {
  not done.any(step => step.place == place and step.fitting is not none)
}

fn skips_a_step(done: [Instruction], step: Instruction) -> Bool {
  if step.fitting?.source is some(:valve(donor)) and not is_opened(done, donor) { return true }
  not is_opened(done, step.place)
}

// A sound shim that comes out goes among the spares, even if the next step takes it from there.
// A valve with another shim has no gap until it's measured, since the plan's is only a forecast.
fn carry_out(edit sheet: Sheet, step: Instruction) {
  if step.removal is some(removal) and removal.destination != :scrap {
    sheet.add_spares([Shim { thickness: removal.thickness }])
  }

  fitting = step.fitting else return
  sheet.readings[step.place] = Reading { shim: write_length(fitting.thickness) }
  if fitting.source == :shop { return }
  index = sheet.spares.find(Shim { thickness: fitting.thickness }) else panic("it's on hand by now")
  _ = sheet.spares.remove(index)
}
