// The worksheet that's open, which is saved in the browser at every change, and its plan.
import locale
import storage
import ./example { example_sheet }
import ./head { Place }
import ./instructions { runs_of }
import ./plans { Plan }
import ./sheets { Reading, Sheet }
import ./words { valve_name }

live saved = storage.slot("sheet", example_sheet())

pub live sheet = @saved.value
live job = @sheet.job()
pub live plan = Plan(@job)
pub live runs = runs_of(@plan)
pub live instructions = @runs.flat_map(run => run.instructions)

pub fn change(make_change: pure fn(edit Sheet)) { @saved.change(make_change) }

pub fn change_reading(place: Place, make_change: pure fn(edit Reading)) {
  change(sheet => make_change(edit sheet.readings.get_or_insert(place, Reading {})))
}

pub fn name_of(place: Place) -> Text { valve_name(@sheet.layout, place) }

pub fn names_of(places: [Place]) -> Text { locale.list(places.map(place => name_of(place))) }
