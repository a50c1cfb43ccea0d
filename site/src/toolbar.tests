import test_tabs { css, open_tab }
import ./helpers { sheet_of }
import ./page_helpers {
  advice, choose_file, clear_gaps, enter, open_elsewhere, open_sheet, pick, spares,
}

with test_tabs

test "a new sheet is filled in from nothing" {
  tab = open_tab("/")
  tab.click("Start with my engine")
  expect tab.is_focused("Name") and tab.count(css(".welcome, .spare, .plan")) == 0
  expect tab.is_visible("The plan appears here once a valve has its range, its gap and its shim.")
  enter(tab, "Gap of Intake 2", "0,31")
  enter(tab, "Shim of Intake 2", "3,2")
  expect tab.is_visible("No range yet")
  enter(tab, "Intake: smallest gap", "0,2")
  enter(tab, "Intake: largest gap", "0,25")
  expect advice(tab, "Intake 2") == "3.30 to buy"
}

test "each entry is one step to undo and redo" {
  tab = open_tab("/")
  expect tab.is_disabled("Undo")
  enter(tab, "Gap of Intake 1", "0,19")
  tab.click("Remove spare 2, 2.40")
  tab.click("Undo")
  expect tab.count(css(".spare")) == 5 and tab.value("Gap of Intake 1") == "0.19"
  tab.press("control+z")
  expect tab.value("Gap of Intake 1") == "0.17" and tab.is_disabled("Undo")
  tab.click("Redo")
  tab.reload()
  expect tab.value("Gap of Intake 1") == "0.19"
}

test "a second tab follows the first, and Undo can't erase its work" {
  (first, second) = (open_tab("/"), open_tab("/"))
  enter(first, "Gap of Intake 1", "0,19")
  enter(second, "Gap of Intake 5", "0,2")
  expect second.value("Gap of Intake 1") == "0.19" and first.value("Gap of Intake 5") == "0.20"
  expect first.is_disabled("Undo")
}

test "a sheet with the person's own work isn't replaced unasked" {
  tab = open_tab("/")
  enter(tab, "Name", "Giulia")
  pick(tab, "Start a new sheet")
  tab.click("Cancel")
  expect tab.value("Name") == "Giulia"
  pick(tab, "Show the example")
  tab.click("Replace")
  expect tab.value("Name") == "2800 DOHC, 1972"
  tab.click("Undo")
  expect tab.value("Name") == "Giulia"
}

test "clearing the gaps keeps the shims and the spares" {
  tab = open_tab("/")
  tab.click("Step 1 is done")
  enter(tab, "Gap of Intake 1 afterward", "0,17")
  clear_gaps(tab)
  expect tab.value("Gap of Intake 1 afterward") == "" and tab.count(css(".stale")) == 0
  expect (tab.value("Gap of Intake 1"), tab.value("Shim of Intake 1")) == ("", "2.50")
  expect tab.count(css(".spare")) == 5
}

test "a saved file opens in another browser, with its ticks" {
  tab = open_tab("/")
  enter(tab, "Name", "Giulia")
  tab.click("Step 1 is done")
  other = open_elsewhere(tab)
  expect tab.downloads()[0].name == "Giulia.json"
  expect other.value("Name") == "Giulia" and other.is_checked("Step 1 is done")
}

test "opening a file asks before it replaces the person's own work" {
  tab = open_tab("/")
  enter(tab, "Name", "Giulia")
  choose_file(tab, json.encode(Sheet.blank()))
  expect tab.is_visible("Replace this sheet?")
  tab.click("Cancel")
  expect tab.value("Name") == "Giulia"
}

test "a file that isn't a sheet changes nothing" {
  tab = open_tab("/")
  choose_file(tab, each("", `{}`, `{"engine":"x","layout":{"cylinders":99}}`))
  expect tab.is_visible("That file isn’t a saved shim sheet, so nothing was changed.")
  expect tab.is_disabled("Undo")
}

test "a damaged save is mentioned" {
  tab = open_tab("/")
  tab.store(each(:local, :unsent), "sheet", "damaged")
  tab.reload()
  expect tab.has_text(css("main"), "The sheet that this browser had saved can’t be read")
  enter(tab, "Gap of Intake 1", "0,19")
  expect not tab.has_text(css("main"), "The sheet that this browser had saved can’t be read")
}

test "at the next service, the grid has the shims that were put in at the last one" {
  tab = open_tab("/")
  tab.click("Tick all")
  clear_gaps(tab)
  expect (tab.value("Gap of Exhaust 5"), tab.value("Shim of Exhaust 5")) == ("", "2.65")
  expect tab.value("Gap of Intake 1") == "" and not tab.is_checked("Shim of Intake 4 is worn")
  expect spares(tab) == "2.30 2.50 2.65 2.80 2.85 2.90"
  expect tab.is_visible("The ticked steps were recorded first, so the grid has their shims.")
}

test "the gaps aren't cleared if the ticked steps leave a valve empty" {
  tab = open_tab("/")
  tab.click("Step 3 is done")
  clear_gaps(tab)
  expect tab.value("Gap of Intake 1") == "0.17" and tab.is_checked("Step 3 is done")
  expect tab.is_visible(
    "No gaps were cleared. Exhaust 1 would be empty, and a gap can’t be measured again without a shim."
  )
}

test "the gaps aren't cleared while it's in doubt which shim a valve has" {
  tab = open_tab("/")
  tab.click("Step 2 is done")
  clear_gaps(tab)
  expect tab.value("Gap of Intake 1") == "0.17" and tab.is_checked("Step 2 is done")
  expect tab.is_visible("No gaps were cleared. Step 2 is ticked, but a step that it needs isn’t.")
}

test "a sheet with no name is saved under a plain one, and a blank sheet is replaced unasked" {
  tab = open_sheet(sheet_of(["0.17/2.50", "0.22/2.55"]))
  enter(tab, "Name", "")
  pick(tab, "Save as a file")
  expect tab.downloads().map(file => file.name) == ["valve-shims.json"]
  pick(tab, "Start a new sheet")
  tab.click("Replace")
  pick(tab, "Show the example")
  expect tab.count(css("dialog")) == 0 and tab.value("Name") == "2800 DOHC, 1972"
}
