import test_tabs { css, open_tab, wait }
import ./page_helpers { advice, steps }

with test_tabs

test "what's being typed is there after a reload" {
  set_time_limit(120s)
  (field, text) = each(
    ("Gap of Intake 1", "0.05"),
    ("Shim of Intake 1", "2.5x"),
    ("Exhaust: largest gap", "0.35"),
    ("In steps of", "0.025"),
    ("Gap of Intake 1 afterward", "0.16"),
    ("Name", "Giulia"),
  )
  tab = open_tab("/")
  tab.type(field, text)
  tab.reload()
  expect tab.value(field) == text
}

test "a half-typed list of spares is back in its field after a reload, and is added only once" {
  tab = open_tab("/")
  tab.type("Thicknesses to add", "2,25 2,7")
  tab.reload()
  expect tab.value("Thicknesses to add") == "2,25 2,7" and tab.count(css(".spare")) == 5
  tab.click("Add")
  tab.reload()
  expect tab.value("Thicknesses to add") == "" and tab.count(css(".spare")) == 7
}

test "what's being typed is saved when the tab is hidden or closed" {
  tab = open_tab("/")
  tab.type("Gap of Intake 1", "0.05")
  if each(true, false) { tab.hide() } else { tab.close() }
  expect open_tab("/").value("Gap of Intake 1") == "0.05"
}

test "the printed plan is for the gap that's being typed" {
  tab = open_tab("/")
  tab.type("Gap of Intake 1", "0.5")
  expect advice(tab, "Intake 1") == "stays"
  tab.set_printing(true)
  expect steps(tab)[0] == "1. Intake 1 Out 2.50 to spares In 2.85 from spares"
}

test "a gap that's being measured again is printed with its own verdict, and can be typed on" {
  tab = open_tab("/")
  tab.type("Gap of Intake 1 afterward", "0.05")
  tab.set_printing(true)
  expect tab.texts(css(".recheck .verdict")).filter(text => text != "") == ["Too tight"]
  tab.set_printing(false)
  expect tab.is_focused("Gap of Intake 1 afterward")
}

test "printing with nothing typed changes nothing" {
  tab = open_tab("/")
  tab.focus("Gap of Intake 1")
  tab.set_printing(true)
  tab.set_printing(false)
  expect tab.is_disabled("Undo")
}

test "looking at another tab doesn't scroll the page back to the field" {
  tab = open_tab("/")
  tab.type("Gap of Intake 1", "0.18")
  tab.scroll_by("Gap of Intake 1", 0.0, 900.0)
  wait(1s)
  before = tab.bounding_box(css("#plan")).y
  tab.hide()
  tab.show()
  wait(1s)
  expect tab.bounding_box(css("#plan")).y == before
}
