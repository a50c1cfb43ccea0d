// The worksheet that's open, which is saved in the browser at every change, and its plan.
import storage
import extra/undo
import ./example { example_sheet }
import ./head { Place }
import ./instructions { runs_of, steps_in }
import ./lengths { Thickness }
import ./plans { Plan }
import ./saves { read_sheet }
import ./sheets { Reading, Sheet }
import ./stand_ins { lacking_stand_ins, last_shim_at }
import ./words { valve_name, valve_names }

// Only the area `:unsent` outlasts a crash. Earlier versions saved in `:local`, and that sheet
// is shown until the first change. Copying it as the page opens could overwrite newer work that a
// crash took, which is put back only a moment later.
live earlier = storage.slot("sheet", example_sheet(), from_text: read_sheet)

live saved = storage.slot(
  "sheet",
  @earlier.value,
  from_text: read_sheet,
  area: :unsent,
  on.outside_change: @history.clear(),
)

pub const max_undo_steps = 200
var history = undo.History<Sheet>.new(max_steps: max_undo_steps)

// A save that's damaged doesn't bring back the earlier version's sheet, with its old gaps.
pub live sheet = if @saved.is_unreadable { example_sheet() } else { @saved.value }
live job = @sheet.job()
pub live plan = Plan(@job)
pub live runs = runs_of(@plan)
pub live steps = steps_in(@runs)
pub live lacking = lacking_stand_ins(@plan, @steps)

pub live is_save_unreadable =
  @saved.is_unreadable or (@saved.found is none and @earlier.is_unreadable)

pub live can_undo = @history.can_undo()
pub live can_redo = @history.can_redo()

// Every change goes through here, and is one step for Undo.
pub fn change(make_change: pure fn(edit Sheet)) {
  before = copy @sheet
  if @saved.is_unreadable { @saved.set(before) }
  @saved.change(make_change)
  if @sheet != before { @history.record(before) }
}

pub fn replace_sheet(next: Sheet) { change(sheet => sheet = copy next) }

pub fn go_back() {
  var shown = copy @sheet
  if @history.undo(edit shown) { @saved.set(shown) }
}

pub fn go_forward() {
  var shown = copy @sheet
  if @history.redo(edit shown) { @saved.set(shown) }
}

pub fn change_reading(place: Place, make_change: pure fn(edit Reading)) {
  change(sheet => sheet.change_reading(place, make_change))
}

// A gap that's measured again is of this shim, or if there's none, of the one that's there already.
pub fn shim_afterward(place: Place) -> Thickness? { last_shim_at(@plan, @steps, place) }

pub fn name_of(place: Place) -> Text { valve_name(@sheet.layout, place) }

pub fn names_of(places: [Place]) -> Text { valve_names(@sheet.layout, places) }
