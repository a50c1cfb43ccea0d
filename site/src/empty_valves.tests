// The page, with valves whose shim is out.
import test_tabs { BrowserTab, css, open_tab }
import ./helpers { sheet_of }
import ./page_helpers { advice, enter, entries, open_sheet }

with test_tabs

// Exhaust 1 has been given the shim of Intake 1, which has no size.
fn record_an_empty_intake() -> BrowserTab {
  tab = open_sheet(sheet_of(["0.12/2.50", "0.22/2.55"]))
  tab.click("Tick all")
  tab.click("Record the work")
  tab
}

test "a valve that's marked empty by hand gets a shim, and its old one is given to nobody" {
  tab = open_sheet(sheet_of(["0.17/2.50", "0.22/2.55"]))
  tab.click("Intake 1 is empty")
  expect tab.texts(css(".totals span")) == ["2 to fix", "2 to buy", "2 moves"]
  expect tab.texts(css(".shopping td")).first_items(2) == ["2 ×", "2.50"]
  expect tab.texts(css(".step"))
    == ["1. Intake 1 Already empty In 2.50 new", "2. Exhaust 1 Out 2.55 to spares In 2.50 new"]
  tab.click("Tick all")
  tab.click("Record the work")
  expect tab.texts(css(".spare .disc")) == ["2.55"] and not tab.is_checked("Intake 1 is empty")
}

test "the mark can be cleared by hand, and isn't the one for a worn shim" {
  tab = open_tab("/")
  tab.click("Intake 1 is empty")
  expect advice(tab, "Intake 1") != "stays" and not tab.is_checked("Shim of Intake 1 is worn")
  tab.click("Intake 1 is empty")
  expect advice(tab, "Intake 1") == "stays"
}

test "an empty valve that gets no size has no step and no field, even if its shim was worn" {
  tab = open_tab("/")
  if each(true, false) { tab.click("Shim of Exhaust 6 is worn") }
  tab.click("Exhaust 6 is empty")
  expect tab.has_text(css("#plan .note"), "The valve is empty. Don’t turn the camshaft")
  expect tab.count(css(".step")) == 8 and not tab.is_visible("Gap of Exhaust 6 afterward")
  enter(tab, "Gap of Exhaust 5 afterward", "0,27")
  expect tab.is_focused("Gap of Intake 1 afterward")
}

test "an empty valve isn't taken for a good one while an entry is missing" {
  tab = open_sheet(sheet_of([each("0.17/", "/2.50"), "0.27/2.55"]))
  tab.click("Intake 1 is empty")
  expect tab.texts(css("#plan .note"))
    == ["Not planned, because an entry is missing or can’t be read: Intake 1."]
  expect tab.texts(css(".totals span"))[0] == "1 to fix"
  expect advice(tab, "Intake 1").ends_with("missing")
  expect tab.texts(css(".map .thickness")) == ["empty", "2.55"]
  expect tab.count(css(".recheck input")) == 1
}

test "the printout shows which valves are empty, in both languages" {
  tab = open_sheet(sheet_of(["0.12/2.50", "0.27/2.55", "0.17/2.60", "0.27/"]))
  for valve in ["Intake 1", "Intake 2", "Exhaust 2"] { tab.click("{valve} is empty") }
  tab.resize(700, 1000)
  tab.set_printing(true)
  old_shims = css(".recheck td:nth-child(4)")
  expect tab.texts(old_shims) == ["2.55", "empty", "2.50 empty", "2.60 empty"]
  tab.visit("/?lang=de")
  expect tab.texts(old_shims) == ["2,55", "leer", "2,50 leer", "2,60 leer"]
  expect tab.has_text(css("#plan"), "Der Stößel ist leer.")
  tab.set_printing(false)
  expect tab.is_checked("Einlass 1 ist leer") and not tab.is_checked("Auslass 1 ist leer")
}

test "work that leaves a valve empty is recorded, and is the same after a reload or in a file" {
  tab = record_an_empty_intake()
  expect tab.texts(css(".obstacle")) == []
  tab.click("Sheet")
  tab.click("Save as a file")
  other = open_tab("/", browser: "workshop")
  other.add_file("Giulia.json", "application/json", tab.downloads()[0].body)
  other.type(css("input[type=file]"), "Giulia.json")
  if each(false, true) { tab.reload() }

  for page in [tab, other] {
    expect (entries(page, "Intake 1"), entries(page, "Exhaust 1")) == ("0.12/2.50 empty", "/2.50")
    expect page.texts(css(".spare .disc")) == ["2.55"] and page.count(css(".step")) == 0
    expect page.texts(css("#plan .note"))[0]
      == "No size for Intake 1, which needs 2.42–2.47 mm. Nothing on hand or for sale fits. If you find a shim that does, add it to the spares. The valve is empty. Don’t turn the camshaft until it has a shim."
  }
}

test "the gaps can't be cleared until the empty valve has a shim" {
  tab = record_an_empty_intake()
  tab.click("Sheet")
  tab.click("Clear the gaps, keep the shims")
  expect tab.has_text(css("body"), "No gaps were cleared. Intake 1 would be empty")
  expect entries(tab, "Intake 1") == "0.12/2.50 empty"
  enter(tab, "Thicknesses to add", "2.45")
  tab.click("Step 1 is done")
  tab.click("Sheet")
  tab.click("Clear the gaps, keep the shims")
  expect entries(tab, "Intake 1") == "/2.45"
}

test "a gap that was measured again before the shim came out stays with that shim" {
  tab = open_sheet(sheet_of(["0.12/2.50", "0.22/2.55"]))
  enter(tab, "Gap of Intake 1 afterward", "0.11")
  tab.click("Tick all")
  tab.click("Record the work")
  expect entries(tab, "Intake 1") == "0.11/2.50 empty"
}

test "a shim that's found later goes into the empty valve, and clears its mark" {
  tab = record_an_empty_intake()
  enter(tab, "Thicknesses to add", "2.45")
  expect tab.texts(css(".step")) == ["1. Intake 1 Already empty In 2.45 from spares"]
  expect tab.texts(css(".recheck td:nth-child(7)")) == ["", "0.17"]
  tab.click("Step 1 is done")
  tab.click("Record the work")
  expect entries(tab, "Intake 1") == "/2.45" and tab.texts(css(".spare .disc")) == ["2.55"]
}

test "half a ring is recorded, and the next plan finishes it" {
  tab = open_sheet(sheet_of(["0.12/2.50", "0.22/2.55", "0.20/2.50", "0.27/2.80"]))
  expect tab.texts(css(".map .thickness")) == ["?", "2.50", "2.55", "2.80"]
  tab.click("Step 1 is done")
  tab.click("Record the work")
  expect entries(tab, "Exhaust 1") == "0.22/2.55 empty"
  expect tab.texts(css(".spare .disc")) == ["2.55"]
  expect tab.texts(css(".totals span"))[1..3] == ["0 to buy", "2 moves"]
  tab.click("Tick all")
  tab.click("Record the work")
  expect ["Intake 1", "Exhaust 1", "Intake 2", "Exhaust 2"].map(valve => entries(tab, valve))
    == ["0.12/2.50", "/2.50", "/2.55", "0.27/2.80"]
  expect tab.count(css(".spare")) == 0
}

test "a valve whose worn shim was discarded is marked empty, and no longer worn" {
  tab = open_tab("/")
  tab.click("Shim of Exhaust 6 is worn")
  tab.click("Step 9 is done")
  tab.click("Record the work")
  expect entries(tab, "Exhaust 6") == "0.17/2.35 empty" and tab.count(css(".spare")) == 5
}
