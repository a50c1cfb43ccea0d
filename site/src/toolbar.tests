import test_tabs { css, open_tab }
import ./page_helpers { clear_gaps, enter, spares }

with test_tabs

test "each entry is one step to undo and redo" {
  tab = open_tab("/")
  expect tab.is_disabled("Undo")
  enter(tab, "Gap of Intake 1", "0,19")
  tab.click("Remove spare 2, 2.40")
  tab.click("Undo")
  expect tab.count(css(".spare")) == 5 and tab.value("Gap of Intake 1") == "0.19"
  tab.press("control+z")
  expect tab.value("Gap of Intake 1") == "0.17" and tab.is_disabled("Undo")
  tab.click("Redo")
  tab.reload()
  expect tab.value("Gap of Intake 1") == "0.19"
}

test "a second tab follows the first, and Undo can't erase its work" {
  (first, second) = (open_tab("/"), open_tab("/"))
  enter(first, "Gap of Intake 1", "0,19")
  enter(second, "Gap of Intake 5", "0,2")
  expect second.value("Gap of Intake 1") == "0.19" and first.value("Gap of Intake 5") == "0.20"
  expect first.is_disabled("Undo")
}

test "clearing the gaps keeps the shims and the spares" {
  tab = open_tab("/")
  tab.click("Step 1 is done")
  enter(tab, "Gap of Intake 1 afterward", "0,17")
  clear_gaps(tab)
  expect tab.value("Gap of Intake 1 afterward") == "" and tab.count(css(".stale")) == 0
  expect (tab.value("Gap of Intake 1"), tab.value("Shim of Intake 1")) == ("", "2.50")
  expect tab.count(css(".spare")) == 5
}

test "at the next service, the grid has the shims that were put in at the last one" {
  tab = open_tab("/")
  tab.click("Tick all")
  clear_gaps(tab)
  expect (tab.value("Gap of Exhaust 5"), tab.value("Shim of Exhaust 5")) == ("", "2.65")
  expect tab.value("Gap of Intake 1") == "" and not tab.is_checked("Shim of Intake 4 is worn")
  expect spares(tab) == "2.30 2.50 2.65 2.80 2.85 2.90"
  expect tab.is_visible("The ticked steps were recorded first, so the grid has their shims.")
}

test "the gaps aren't cleared if the ticked steps leave a valve empty" {
  tab = open_tab("/")
  tab.click("Step 3 is done")
  clear_gaps(tab)
  expect tab.value("Gap of Intake 1") == "0.17" and tab.is_checked("Step 3 is done")
  expect tab.is_visible(
    "No gaps were cleared. Exhaust 1 would be empty, and a gap can’t be measured again without a shim."
  )
}

test "the gaps aren't cleared while it's in doubt which shim a valve has" {
  tab = open_tab("/")
  tab.click("Step 2 is done")
  clear_gaps(tab)
  expect tab.value("Gap of Intake 1") == "0.17" and tab.is_checked("Step 2 is done")
  expect tab.is_visible("No gaps were cleared. Step 2 is ticked, but a step that it needs isn’t.")
}
