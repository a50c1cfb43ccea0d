import test_tabs { open_tab }
import ./page_helpers { enter, shopping }

with test_tabs

test "valves that need the same size share a line, with what fits them both" {
  tab = open_tab("/")
  enter(tab, "Gap of Intake 1", "0,36")
  expect shopping(tab) == ["1 ×|2.65|Exhaust 5|2.62–2.67", "2 ×|2.70|Intake 1, Intake 4|2.68–2.71"]
  tab.click("Copy")
  expect tab.copied() == "1 × 2.65 mm\n2 × 2.70 mm"
}

test "what fits a line ends at the thickest that its later valve can take" {
  tab = open_tab("/")
  enter(tab, "Gap of Intake 1", "0,39")
  expect shopping(tab).last() == "2 ×|2.70|Intake 1, Intake 4|2.69–2.73"
}

test "with the right spares there's nothing to buy" {
  tab = open_tab("/")
  enter(tab, "Thicknesses to add", "2,65 2,7")
  expect tab.is_visible("Nothing to buy.") and tab.is_disabled("Copy")
}
