import json
import test_tabs { open_tab }
import ./example { example_sheet }
import ./head { Layout }
import ./lengths { write_length }
import ./page_helpers { enter, shopping }
import ./sheets { Reading }
import ./suppliers { Supplier }

with test_tabs

test "valves that need the same size share a line, with what fits them both" {
  tab = open_tab("/")
  enter(tab, "Gap of Intake 1", "0,36")
  expect shopping(tab) == ["1 ×|2.65|Exhaust 5|2.62–2.67", "2 ×|2.70|Intake 1, Intake 4|2.68–2.71"]
  tab.click("Copy")
  expect tab.copied() == "1 × 2.65 mm\n2 × 2.70 mm"
}

test "what fits a line ends at the thickest that its later valve can take" {
  tab = open_tab("/")
  enter(tab, "Gap of Intake 1", "0,39")
  expect shopping(tab).last() == "2 ×|2.70|Intake 1, Intake 4|2.69–2.73"
}

test "no line is cut off when every valve of the largest head needs its own size" {
  set_time_limit(120s)
  var sheet = example_sheet()
  sheet.layout = Layout { cylinders: 12, intakes: 3, exhausts: 3 }
  sheet.exhaust = sheet.intake
  sheet.spares = []
  sheet.supplier = Supplier { thinnest: "2", thickest: "10", step: "0.1" }
  for index, place in sheet.layout.places() {
    shim = write_length(2000 + 100 * index)
    sheet.readings[place] = Reading { gap: "0.175", shim, is_worn: true }
  }

  tab = open_tab("/")
  tab.store(:local, "sheet", json.encode(sheet))
  expect shopping(tab).size == 72 and shopping(tab).last() == "1 ×|9.10|Exhaust 12c|9.075–9.125"
}

test "with the right spares there's nothing to buy" {
  tab = open_tab("/")
  enter(tab, "Thicknesses to add", "2,65 2,7")
  expect tab.is_visible("Nothing to buy.") and tab.is_disabled("Copy")
}
