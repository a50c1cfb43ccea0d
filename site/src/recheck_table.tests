import test_tabs { css, open_tab }
import ./page_helpers { enter, recheck_rows }

with test_tabs

test "each valve has a row, with what fits it and the gap to expect" {
  tab = open_tab("/")
  expect recheck_rows(tab) == [
    "Exhaust 1|0.25–0.30|0.21|2.60|2.51–2.56|2.55|0.26||",
    "Exhaust 2|0.25–0.30|0.27|2.65|2.62–2.67|stays|0.27||",
    "Exhaust 3|0.25–0.30|0.23|2.50|2.43–2.48|2.45|0.28||",
    "Exhaust 4|0.25–0.30|0.28|2.35|2.33–2.38|stays|0.28||",
    "Exhaust 5|0.25–0.30|0.17|2.75|2.62–2.67|2.65|0.27||",
    "Exhaust 6|0.25–0.30|0.17|2.35|2.22–2.27|No size|||",
    "Intake 1|0.15–0.20|0.17|2.50|2.47–2.52|stays|0.17||",
    "Intake 2|0.15–0.20|0.23|2.55|2.58–2.63|2.60|0.18||",
    "Intake 3|0.15–0.20|0.12|2.45|2.37–2.42|2.40|0.17||",
    "Intake 4|0.15–0.20|0.18|2.70 worn|2.68–2.73|2.70|0.18||",
    "Intake 5|0.15–0.20|0.16|2.60|2.56–2.61|stays|0.16||",
    "Intake 6|0.15–0.20|0.12|2.80|2.72–2.77|2.75|0.17||",
  ]
}

test "a valve with no shim typed stays only if it's in range" {
  tab = open_tab("/")
  enter(tab, "Shim of Exhaust 1", "")
  enter(tab, "Shim of Exhaust 2", "")
  expect recheck_rows(tab).first_items(2)
    == ["Exhaust 1|0.25–0.30|0.21||||||", "Exhaust 2|0.25–0.30|0.27|||stays|0.27||"]
}

test "a gap that's measured again is judged against its own side's range" {
  tab = open_tab("/")
  enter(tab, "Gap of Exhaust 1 afterward", "0,2")
  expect tab.is_focused("Gap of Exhaust 2 afterward")
  enter(tab, "Gap of Intake 1 afterward", "0,2")
  enter(tab, "Gap of Intake 2 afterward", "0,21")
  enter(tab, "Gap of Intake 3 afterward", "17")
  expect tab.texts(css(".recheck .verdict")).filter(text => text != "")
    == ["Too tight", "In range", "Too loose", "Can’t read it"]
}

test "a gap that was measured with one shim isn't shown for another" {
  tab = open_tab("/")
  enter(tab, "Gap of Intake 4 afterward", "0,18")
  enter(tab, "Thicknesses to add", "2,71")
  expect tab.value("Gap of Intake 4 afterward") == ""
  tab.click("Remove spare 4, 2.71")
  expect tab.value("Gap of Intake 4 afterward") == "0.18"
}

test "a new gap stays if only a worn mark changes, or the entries of a valve that gets a shim" {
  tab = open_tab("/")
  enter(tab, "Gap of Exhaust 6 afterward", "0,16")
  enter(tab, "Gap of Intake 4 afterward", "0,18")
  tab.click("Shim of Exhaust 6 is worn")
  enter(tab, "Gap of Intake 4", "0,19")
  expect tab.value("Gap of Exhaust 6 afterward") == "0.16"
  expect tab.value("Gap of Intake 4 afterward") == "0.18"
}
