import test_tabs { css, open_tab }
import ./helpers { sheet_of, sound }
import ./page_helpers { advice, enter, open_sheet, refusal, spares, steps }

with test_tabs

test "finished work becomes the start of the next round" {
  tab = open_tab("/")
  expect tab.is_disabled("Record the work")
  tab.click("Tick all")
  enter(tab, "Gap of Exhaust 1 afterward", "0,26")
  enter(tab, "Gap of Intake 2 afterward", "0,22")
  enter(tab, "Gap of Intake 1 afterward", "0,16")
  tab.click("Record the work")
  expect (tab.value("Gap of Exhaust 1"), tab.value("Shim of Exhaust 1")) == ("0.26", "2.55")
  expect (tab.value("Gap of Intake 1"), tab.value("Shim of Intake 1")) == ("0.16", "2.50")
  expect advice(tab, "Exhaust 1") == "stays"
  expect advice(tab, "Intake 2") == "2.65 to buy"
  expect advice(tab, "Intake 4") == "Gap missing" and not tab.is_checked("Shim of Intake 4 is worn")
  expect spares(tab) == "2.30 2.50 2.65 2.80 2.85 2.90"
  expect tab.value("Gap of Exhaust 1 afterward") == "" and tab.is_disabled("Record the work")
}

test "a valve that's measured again without its step ticked isn't guessed at" {
  tab = open_tab("/")
  enter(tab, "Gap of Intake 3 afterward", "0,17")
  tab.click("Record the work")
  expect refusal(tab) == ["Step 1 isn’t ticked, but its valve has been measured again."]
  expect tab.value("Gap of Intake 3") == "0.12"
  tab.click("Step 1 is done")
  expect tab.count(css(".obstacle")) == 0
  tab.click("Record the work")
  expect advice(tab, "Exhaust 3") == "2.45 from spares"
}

test "a ring that's half done is recorded with its valve empty" {
  tab = open_tab("/")
  tab.click("Step 3 is done")
  tab.click("Record the work")
  expect tab.count(css(".obstacle")) == 0 and tab.is_checked("Exhaust 1 is empty")
  expect spares(tab) == "2.30 2.40 2.60 2.65 2.85 2.90"
}

test "a step that's ticked before the one that frees its shim isn't recorded" {
  tab = open_tab("/")
  tab.click("Step 2 is done")
  tab.click("Record the work")
  expect refusal(tab) == ["Step 2 is ticked, but a step that it needs isn’t."]
}

test "ticks from an earlier plan aren't recorded" {
  tab = open_tab("/")
  tab.click("Step 1 is done")
  enter(tab, "Gap of Intake 3", "0,17")
  tab.click("Record the work")
  expect refusal(tab) == ["Some ticks are from an earlier plan. See the note in the swap order."]
  expect tab.value("Shim of Intake 3") == "2.45"
}

test "a shim that was bought isn't taken from the spares too" {
  tab = open_tab("/")
  tab.click("Step 6 is done")
  enter(tab, "Thicknesses to add", "2,70")
  tab.click("Record the work")
  expect spares(tab) == "2.30 2.40 2.65 2.70 2.85 2.90"
  expect tab.has_text(css(".stale"), "The plan has changed since you ticked off Intake 4.")
}

test "a shim that's marked as worn after it was passed on isn't recorded as a new one" {
  tab = open_tab("/")
  tab.click("Step 1 is done")
  tab.click("Step 2 is done")
  tab.click("Shim of Intake 3 is worn")
  tab.click("Record the work")
  expect tab.value("Shim of Exhaust 3") == "2.50"
  expect tab.has_text(css(".stale"), "Exhaust 3")
}

test "a worn shim that was discarded doesn't become a spare when its mark is taken off" {
  tab = open_tab("/")
  tab.click("Shim of Exhaust 3 is worn")
  tab.click("Step 1 is done")
  tab.click("Step 2 is done")
  tab.click("Shim of Exhaust 3 is worn")
  tab.click("Record the work")
  expect not spares(tab).contains("2.50")
  expect tab.has_text(css(".stale"), "The plan has changed since you ticked off Exhaust 3.")
}

test "a gap that was measured under an earlier plan isn't thrown away by recording" {
  tab = open_tab("/")
  enter(tab, "Gap of Intake 4 afterward", "0,16")
  enter(tab, "Thicknesses to add", "2,71")
  tab.click("Record the work")
  tab.click("Remove spare 4, 2.71")
  expect tab.value("Gap of Intake 4 afterward") == "0.16"
}

test "a valve's new gap isn't thrown away when the plan comes to give it another shim" {
  tab = open_tab("/")
  enter(tab, "Gap of Intake 1 afterward", "0,19")
  tab.click("Shim of Intake 1 is worn")
  tab.click("Record the work")
  tab.click("Shim of Intake 1 is worn")
  expect tab.value("Gap of Intake 1 afterward") == "0.19"
}

test "gaps from an earlier plan are pointed out, and the rest is recorded once they're forgotten" {
  tab = open_tab("/")
  enter(tab, "Gap of Intake 1 afterward", "0,19")
  enter(tab, "Gap of Exhaust 6 afterward", "0,18")
  expect tab.count(css(".stale-gaps")) == 0
  tab.type("Cylinders", "5")
  expect tab.has_text(css(".stale-gaps"), "since you measured Exhaust 6 again")
  tab.click("Record the work")
  expect refusal(tab)
    == ["Some new gaps were measured under an earlier plan. See the note below the table."]
  tab.click("Forget those gaps")
  tab.click("Record the work")
  expect tab.count(css(".stale-gaps")) == 0 and tab.value("Gap of Intake 1") == "0.19"
}

test "a new gap is set aside until the grid again has the entries that it was measured with" {
  (field, changed, restored) = each(
    ("Shim of Intake 1", "2.60", "2,5"),
    ("Shim of Intake 1", "", "2.500 mm"),
    ("Gap of Intake 1", "0.16", ",17"),
  )
  tab = open_sheet(sheet_of(["0.17/2.50", "0.27/2.55"]))
  enter(tab, "Gap of Intake 1 afterward", "0.18")
  enter(tab, field, changed)
  tab.click("Record the work")
  expect tab.value("Gap of Intake 1") != "0.18" and tab.count(css(".obstacle")) == 1
  tab.reload()
  expect tab.has_text(css(".stale-gaps"), "since you measured Intake 1 again")
  expect tab.value("Gap of Intake 1 afterward") == ""
  enter(tab, field, restored)
  expect tab.count(css(".stale-gaps")) == 0 and tab.value("Gap of Intake 1 afterward") == "0.18"
  tab.click("Record the work")
  expect (tab.value("Gap of Intake 1"), tab.value("Shim of Intake 1")) == ("0.18", "2.50")
}

test "a new gap is set aside when its valve is marked empty, and can be forgotten" {
  tab = open_tab("/")
  enter(tab, "Gap of Exhaust 6 afterward", "0.18")
  tab.click("Exhaust 6 is empty")
  tab.click("Record the work")
  expect tab.value("Gap of Exhaust 6") == "0.17" and tab.count(css(".obstacle")) == 1
  expect tab.has_text(css(".stale-gaps"), "since you measured Exhaust 6 again")
  tab.click("Forget those gaps")
  expect tab.count(css(".stale-gaps")) == 0 and tab.is_disabled("Record the work")
}

test "a tick from an earlier plan is given as the reason before a gap from one" {
  tab = open_sheet(Sheet { ..sheet_of(["0.17/2.50", "0.22/2.55"]), spares: [sound(2600)] })
  expect steps(tab).size == 1
  tab.click("Step 1 is done")
  enter(tab, "Gap of Intake 1 afterward", "0.18")
  enter(tab, "Gap of Intake 1", "0.27")
  expect tab.has_text(css(".stale"), "since you ticked off Exhaust 1.")
  expect tab.has_text(css(".stale-gaps"), "since you measured Intake 1 again")
  tab.click("Record the work")
  expect refusal(tab) == ["Some ticks are from an earlier plan. See the note in the swap order."]
  tab.click("Forget those ticks")
  tab.click("Record the work")
  expect refusal(tab)
    == ["Some new gaps were measured under an earlier plan. See the note below the table."]
  tab.click("Forget those gaps")
  expect tab.is_disabled("Record the work")
}
