// The page, with valves whose shim is out.
import test_tabs { css, open_tab }
import ./helpers { sheet_of }
import ./page_helpers { advice, enter, open_sheet }

with test_tabs

test "a valve that's marked empty by hand gets a shim, and its old one is given to nobody" {
  tab = open_sheet(sheet_of(["0.17/2.50", "0.22/2.55"]))
  tab.click("Intake 1 is empty")
  expect tab.texts(css(".totals span")) == ["2 to fix", "2 to buy", "2 moves"]
  expect tab.texts(css(".shopping td")).first_items(2) == ["2 ×", "2.50"]
  expect tab.texts(css(".step"))
    == ["1. Intake 1 Already empty In 2.50 new", "2. Exhaust 1 Out 2.55 to spares In 2.50 new"]
  tab.click("Tick all")
  tab.click("Record the work")
  expect tab.texts(css(".spare .disc")) == ["2.55"] and not tab.is_checked("Intake 1 is empty")
}

test "the mark can be cleared by hand, and isn't the one for a worn shim" {
  tab = open_tab("/")
  tab.click("Intake 1 is empty")
  expect advice(tab, "Intake 1") != "stays" and not tab.is_checked("Shim of Intake 1 is worn")
  tab.click("Intake 1 is empty")
  expect advice(tab, "Intake 1") == "stays"
}

test "an empty valve that gets no size has no step and no field, even if its shim was worn" {
  tab = open_tab("/")
  if each(true, false) { tab.click("Shim of Exhaust 6 is worn") }
  tab.click("Exhaust 6 is empty")
  expect tab.has_text(css("#plan .note"), "The valve is empty. Don’t turn the camshaft")
  expect tab.count(css(".step")) == 8 and not tab.is_visible("Gap of Exhaust 6 afterward")
  enter(tab, "Gap of Exhaust 5 afterward", "0,27")
  expect tab.is_focused("Gap of Intake 1 afterward")
}

test "an empty valve isn't taken for a good one while an entry is missing" {
  tab = open_sheet(sheet_of([each("0.17/", "/2.50"), "0.27/2.55"]))
  tab.click("Intake 1 is empty")
  expect tab.texts(css("#plan .note"))
    == ["Not planned, because an entry is missing or can’t be read: Intake 1."]
  expect tab.texts(css(".totals span"))[0] == "1 to fix"
  expect advice(tab, "Intake 1").ends_with("missing")
  expect tab.texts(css(".map .thickness")) == ["empty", "2.55"]
  expect tab.count(css(".recheck input")) == 1
}

test "the printout shows which valves are empty, in both languages" {
  tab = open_sheet(sheet_of(["0.12/2.50", "0.27/2.55", "0.17/2.60", "0.27/"]))
  for valve in ["Intake 1", "Intake 2", "Exhaust 2"] { tab.click("{valve} is empty") }
  tab.resize(700, 1000)
  tab.set_printing(true)
  old_shims = css(".recheck td:nth-child(4)")
  expect tab.texts(old_shims) == ["2.55", "empty", "2.50 empty", "2.60 empty"]
  tab.visit("/?lang=de")
  expect tab.texts(old_shims) == ["2,55", "leer", "2,50 leer", "2,60 leer"]
  expect tab.has_text(css("#plan"), "Der Stößel ist leer.")
  tab.set_printing(false)
  expect tab.is_checked("Einlass 1 ist leer") and not tab.is_checked("Auslass 1 ist leer")
}
