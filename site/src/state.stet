// The worksheet that's open, which is saved in the browser at every change, and its plan.
import storage
import ./example { example_sheet }
import ./head { Place }
import ./plans { Plan }
import ./sheets { Reading, Sheet }

live saved = storage.slot("sheet", example_sheet())

pub live sheet = @saved.value
live job = @sheet.job()
pub live plan = Plan(@job)

pub fn change(make_change: pure fn(edit Sheet)) { @saved.change(make_change) }

pub fn change_reading(place: Place, make_change: pure fn(edit Reading)) {
  change(sheet => make_change(edit sheet.readings.get_or_insert(place, Reading {})))
}
