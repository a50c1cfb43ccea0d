import test_tabs { css, open_tab }
import ./helpers { sheet_of }
import ./page_helpers { enter, open_sheet, recheck_column, steps, totals }

with test_tabs

test "the example's steps, in their runs" {
  tab = open_tab("/")
  expect tab.texts(css(".run h4, .step")) == [
    "Starting with a spare",
    "1. Intake 3 Out 2.45 for Exhaust 3 In 2.40 from spares",
    "2. Exhaust 3 Out 2.50 to spares In 2.45 from Intake 3",
    "Trading in a ring. Don’t turn the camshaft while a valve is empty.",
    "3. Exhaust 1 Out 2.60 for Intake 2 Leave it empty",
    "4. Intake 2 Out 2.55 for Exhaust 1 In 2.60 from Exhaust 1",
    "5. Exhaust 1 Already empty In 2.55 from Intake 2",
    "Once the new shims have come",
    "6. Intake 4 Out 2.70 worn, discard In 2.70 new",
    "7. Exhaust 5 Out 2.75 for Intake 6 In 2.65 new",
    "8. Intake 6 Out 2.80 to spares In 2.75 from Exhaust 5",
  ]
}

test "a worn shim comes out last if nothing can replace it" {
  tab = open_tab("/")
  tab.click("Shim of Exhaust 6 is worn")
  expect tab.texts(css(".run h4, .step")).last_items(2) == [
    "Leaving a valve empty. Don’t turn the camshaft until it has a shim.",
    "9. Exhaust 6 Out 2.35 worn, discard Leave it empty",
  ]
}

test "a tick stays with its step when the steps are numbered anew, and after a reload" {
  tab = open_tab("/")
  tab.click("Step 3 is done")
  enter(tab, "Thicknesses to add", "2,25")
  tab.reload()
  expect tab.is_checked("Step 4 is done") and not tab.is_checked("Step 3 is done")
  expect tab.is_visible("1 of 9 done") and tab.count(css(".stale")) == 0
  tab.click("Step 4 is done")
  expect tab.is_visible("0 of 9 done")
}

test "a change that drops a ticked step is pointed out" {
  tab = open_tab("/")
  tab.click("Step 1 is done")
  tab.click("Step 6 is done")
  enter(tab, "Gap of Intake 3", "0,17")
  expect tab.has_text(css(".stale"), "The plan has changed since you ticked off Intake 3.")
  tab.click("Forget those ticks")
  expect tab.count(css(".stale")) == 0 and tab.is_visible("1 of 7 done")
}

test "two valves trade shims rather than leave a third empty to save a move" {
  tab = open_sheet(sheet_of(["0.12/2.50", "0.22/2.55", "0.20/2.50", "0.27/2.80"]))
  expect steps(tab) == [
    "1. Exhaust 1 Out 2.55 for Intake 2 Leave it empty",
    "2. Intake 2 Out 2.50 for Exhaust 1 In 2.55 from Exhaust 1",
    "3. Exhaust 1 Already empty In 2.50 from Intake 2",
  ]
  expect totals(tab) == ["2 to fix", "0 to buy", "2 moves", "1 with no size"]
  expect recheck_column(tab, :expected_gap) == ["0.27", "0.27", "", "0.15"]
  expect tab.has_text(css("#plan .note"), "The valve keeps its old shim")
}

test "a valve that has no size is still emptied to save a purchase" {
  tab = open_sheet(sheet_of(["0.12/2.50", "0.22/2.55"]))
  expect steps(tab) == [
    "1. Intake 1 Out 2.50 for Exhaust 1 Leave it empty",
    "2. Exhaust 1 Out 2.55 to spares In 2.50 from Intake 1",
  ]
  expect totals(tab) == ["2 to fix", "0 to buy", "1 move", "1 with no size"]
}
