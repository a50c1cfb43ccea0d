// The grid's entries for a valve that holds a stand-in.
import test_tabs { BrowserTab, css, open_tab }
import ./helpers { SmallJob, sheet_of, sound }
import ./page_helpers { box, enter, entries, open_sheet, shopping, spares, steps, tile }

with test_tabs

const why = "Gap and shim are from before the stand-in. To change them, remove it, and type a gap with the shim that it was measured with."

// Types over a field key by key, whether or not it takes them.
fn try_to_enter(tab: BrowserTab, field: Str, text: Str) {
  tab.press_in(field, "control+a")
  tab.press("backspace")
  for key in text.chars { tab.press("{key}") }
  tab.press("enter")
}

fn record_a_stand_in() -> BrowserTab {
  var sheet = sheet_of(["0.17/2.50", "0.27/2.80"])
  sheet.spares = [sound(2000)]
  tab = open_sheet(sheet)
  for control in [box, "Intake 1 is empty", "Step 1 is done", "Record the work"] {
    tab.click(control)
  }

  tab
}

test "a gap that's measured with a stand-in can't be typed into the grid" {
  tab = record_a_stand_in()
  if each(false, true) { tab.reload() }
  if each(false, true) { tab.click(box) }
  try_to_enter(tab, "Gap of Intake 1", "0.67")
  expect shopping(tab) == ["1 ×|2.50|Intake 1|2.47–2.52"]
  try_to_enter(tab, "Shim of Intake 1", "")
  expect entries(tab, "Intake 1") == "0.17/2.50 stand-in 2.00"
  expect tab.texts(css(".locked")) == [why] and tab.is_visible(tile("Intake 1", ".locked"))
  try_to_enter(tab, "Gap of Exhaust 1", "0.28")
  try_to_enter(tab, "Shim of Exhaust 1", "2.85")
  expect entries(tab, "Exhaust 1") == "0.28/2.85"
}

test "once the stand-in is removed, its gap can be typed with its thickness" {
  tab = record_a_stand_in()
  tab.click("Remove the stand-in of Intake 1")
  enter(tab, "Gap of Intake 1", "0.67")
  enter(tab, "Shim of Intake 1", "2.00")
  expect entries(tab, "Intake 1") == "0.67/2.00 empty" and tab.count(css(".locked")) == 0
  expect steps(tab) == [
    "1. Intake 1 Already empty In stand-in 2.00 from spares",
    "2. Intake 1 Out stand-in 2.00 to spares In 2.50 new",
  ]
}

test "once the valve has its shim, both entries can be changed again" {
  tab = record_a_stand_in()
  tab.click("Step 1 is done")
  enter(tab, "Gap of Intake 1 afterward", "0.18")
  tab.click("Record the work")
  expect entries(tab, "Intake 1") == "0.18/2.50" and spares(tab) == "2.00"
  enter(tab, "Gap of Intake 1", "0.19")
  enter(tab, "Shim of Intake 1", "2.55")
  expect entries(tab, "Intake 1") == "0.19/2.55"
}

test "an entry that's half typed when the stand-in comes back is refused too" {
  tab = record_a_stand_in()
  other = open_tab("/")
  other.click("Remove the stand-in of Intake 1")
  tab.type("Gap of Intake 1", "0.67")
  other.click("Undo")
  tab.press("enter")
  expect entries(tab, "Intake 1") == "0.17/2.50 stand-in 2.00"
  expect shopping(tab) == ["1 ×|2.50|Intake 1|2.47–2.52"]
}

// If it were skipped, a row of gaps that's typed blind would slip by one valve.
test "Enter still stops at a valve with a stand-in" {
  tab = record_a_stand_in()
  tab.press_in("Gap of Exhaust 1", "enter")
  expect tab.is_focused("Gap of Intake 1")
    and tab.attribute("Gap of Intake 1", "readonly") is not none
  tab.press("enter")
  expect tab.is_focused("Gap of Exhaust 1")
}

test "the German tile says why too, and the tiles beside it stay level" {
  tab = open_sheet(sheet_of(["0.17/2.50", "0.27/2.80/2.30", "0.17/2.50", "0.27/2.80"]))
  tab.click("Deutsch")
  expect tab.has_text(
    tile("Auslass 1", ".locked"),
    "Spiel und Shim stammen von vor dem Platzhalter.",
  )
  expect tab.bounding_box("Spiel an Einlass 1").y == tab.bounding_box("Spiel an Einlass 2").y
}

test "an entry in the grid counts just if its valve holds no stand-in" (
  small: SmallJob,
  turns_camshaft: Bool,
  is_gap: Bool,
  is_blanked: Bool,
) {
  set_time_limit(5m)
  sheet =
    SmallJob { ..small, valves: small.valves.first_items(3) }.sheet(turns_camshaft: turns_camshaft)
  tab = open_sheet(sheet)
  entry = if is_gap { "gap" } else { "shim" }
  text = if is_blanked { "" } else { "0.67" }
  for place, reading in sheet.readings {
    field = css("#field-{entry}-{place.cylinder}-{place.side.name}-{place.number}")
    before = tab.value(field)
    try_to_enter(tab, field, text)
    expect tab.value(field) == if reading.stand_in is none { text } else { before }
  }
}
