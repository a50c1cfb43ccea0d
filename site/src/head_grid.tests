import test_tabs { css, open_tab }
import ./helpers { sheet_of }
import ./page_helpers { advice, enter, notes, open_sheet, tile, verdict }

with test_tabs

test "each valve of the example gets its verdict and its advice" {
  tab = open_tab("/")
  expect tab.texts(css(".valve h4")).first_items(3) == ["Exhaust 1", "Intake 1", "Exhaust 2"]
  expect tab.texts(css(".valve .verdict")) == [
    "Too tight", "In range", "In range", "Too loose", "Too tight", "Too tight",
    "In range", "In range", "Too tight", "In range", "Too tight", "Too tight",
  ]
  expect tab.texts(css(".valve .advice")) == [
    "2.55 from Intake 2",
    "stays",
    "stays",
    "2.60 from Exhaust 1",
    "2.45 from Intake 3",
    "2.40 from spares",
    "stays",
    "2.70 to buy",
    "2.65 to buy",
    "stays",
    "No size 2.22–2.27",
    "2.75 from Exhaust 5",
  ]
}

test "the gauge shows the measured gap and the planned one against the range" {
  tab = open_tab("/")

  // The range, 0.25 to 0.30, is drawn from 35 to 65. The gap goes from 0.21 to 0.26.
  expect tab.attribute(tile("Exhaust 1", ".measured"), "cx") == "11"
  expect tab.attribute(tile("Exhaust 1", ".planned"), "cx") == "41"
}

test "an entry with a comma is tidied, changes the plan, and is there after a reload" {
  tab = open_tab("/")
  enter(tab, "Gap of Intake 1", ",5")
  expect advice(tab, "Intake 1") == "2.85 from spares"
  tab.reload()
  expect tab.value("Gap of Intake 1") == "0.50"
}

test "a slip stays in its field, and the earlier number is no longer used" {
  tab = open_tab("/")
  enter(tab, "Gap of Intake 2", "23x")
  expect tab.value("Gap of Intake 2") == "23x"
  expect tab.attribute("Gap of Intake 2", "aria-invalid") == "true"
  expect advice(tab, "Intake 2") == "Write it like 0.15"
  expect advice(tab, "Exhaust 1") == "No size 2.51–2.56"
  enter(tab, "Shim of Intake 3", "245")
  expect advice(tab, "Intake 3") == "Write it like 2.55" and tab.value("Shim of Intake 3") == "245"
}

test "a valve needs its shim typed only if it has to change" {
  tab = open_tab("/")
  enter(tab, "Shim of Intake 1", "")
  expect advice(tab, "Intake 1") == "stays"
  tab.click("Shim of Intake 1 is worn")
  expect advice(tab, "Intake 1") == "Shim missing"
  enter(tab, "Shim of Intake 2", "")
  expect advice(tab, "Intake 2") == "Shim missing"
  enter(tab, "Gap of Intake 3", "")
  expect advice(tab, "Intake 3") == "Gap missing"
}

test "a shim that's marked as worn isn't passed on" {
  tab = open_tab("/")
  tab.click("Shim of Intake 3 is worn")
  expect advice(tab, "Exhaust 3") == "2.45 to buy"
  tab.click("Shim of Intake 3 is worn")
  expect advice(tab, "Exhaust 3") == "2.45 from Intake 3"
}

test "Enter goes along the exhaust camshaft, and then the intake one" {
  tab = open_tab("/")
  enter(tab, "Gap of Exhaust 1", "0.22")
  expect tab.is_focused("Gap of Exhaust 2") and tab.value("Gap of Exhaust 1") == "0.22"
  tab.press_in("Shim of Exhaust 6", "enter")
  expect tab.is_focused("Shim of Intake 1")
}

test "a gap of zero is in range if the range starts at zero, and otherwise gets a warning" {
  tab = open_sheet(sheet_of(["0/2.50", "0.27/2.80"]))
  enter(tab, "Intake: smallest gap", "0")
  enter(tab, "Intake: largest gap", "0.05")
  expect verdict(tab, "Intake 1") == "In range" and advice(tab, "Intake 1") == "stays"
  expect notes(tab) == ["Every valve is in range. There’s nothing to swap."]
  enter(tab, "Intake: smallest gap", "0.01")
  expect verdict(tab, "Intake 1") == "No gap" and advice(tab, "Intake 1") == "No size 2.45–2.49"
  expect notes(tab).size == 2
  expect notes(tab)[0].starts_with("No size for Intake 1, which needs 2.45–2.49 mm.")
  expect notes(tab)[1].starts_with("No gap at Intake 1. A valve that’s held open")
}
