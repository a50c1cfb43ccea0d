// Reads a sheet that was saved, in the browser or as a file.
import json
import ./instructions { Change, steps_of }
import ./plans { Plan }
import ./sheets { Reading, Sheet }

pub fn read_sheet(text: Str) -> Sheet? {
  var sheet = try json.try_decode<Sheet>(text)

  // A new gap with no note of its entries counts as measured with those that were saved with it.
  for place, edit recheck in sheet.rechecks {
    if recheck.beside is none { recheck.beside = sheet.readings.get(place) else Reading {} }
  }

  // A tick with no route was shown at the step that it otherwise matches, so it stays there.
  if sheet.ticked.all(tick => tick.route is not none) { return sheet }

  changes = steps_of(Plan(sheet.job())).map(step => step.change())
  for edit tick in sheet.ticked {
    if changes.first_where(it => tick == Change { ..it, route: none }) is some(change) {
      tick = change
    }
  }

  sheet
}
