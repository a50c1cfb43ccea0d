// The page, with as many valves as it takes.
import json
import test_tabs { BrowserTab, css, open_tab }
import ./example { example_sheet }
import ./head { Layout }
import ./helpers { sound }
import ./lengths { write_length }
import ./page_helpers { enter, notes, record_all, shopping, steps, totals }
import ./sheets { Limits, Reading, Sheet }
import ./suppliers { Supplier }

with test_tabs

// It has a hundred spares, all too thin to be of use.
fn largest_sheet() -> Sheet {
  Sheet {
    ..example_sheet(),
    layout: Layout { cylinders: 12, intakes: 3, exhausts: 3, has_two_banks: true },
    spares: List.filled(100, sound(1000)),
  }
}

// The page opens with the example, and has to grow when another tab saves this sheet.
fn switch_to(sheet: Sheet) -> BrowserTab {
  tab = open_tab("/")
  tab.store(:unsent, "sheet", json.encode(sheet))
  tab
}

test "the largest head is planned and shown whole, with a hundred spares" {
  set_time_limit(120s)
  var sheet = largest_sheet()
  sheet.exhaust = sheet.intake

  // Each valve is too loose, and only the next one's shim fits it. The last needs a spare of 9.20.
  for index, place in sheet.layout.places() {
    sheet.readings[place] = Reading { gap: "0.275", shim: write_length(2000 + 100 * index) }
  }

  tab = switch_to(sheet)
  enter(tab, "Thicknesses to add", "9.2")
  expect totals(tab) == ["72 to fix", "0 to buy", "72 moves"]
  expect steps(tab).size == 72 and tab.count(css(".recheck input")) == 72
}

test "the largest head is shown whole when its 36 rings share one stand-in, or have none" {
  set_time_limit(120s)
  var sheet = largest_sheet()
  sheet.turns_camshaft = true
  sheet.exhaust = Limits { min: "0.175", max: "0.175" }
  sheet.intake = sheet.exhaust

  // Each valve needs the shim of the other one in its pair.
  for index, place in sheet.layout.places() {
    gap = if index % 2 == 0 { "0.185" } else { "0.165" }
    sheet.readings[place] = Reading { gap, shim: write_length(3101 + 10 * index) }
  }

  tab = switch_to(sheet)
  expect steps(tab).size == 108 and shopping(tab).size == 36
  enter(tab, "Thicknesses to add", "3.05")
  expect totals(tab) == ["72 to fix", "0 to buy", "72 moves"]
  expect tab.count(css(".half[data-source=stand-in]")) == 72 and tab.is_visible("Nothing to buy.")
  record_all(tab)
  expect tab.count(css(".spare")) == 101 and steps(tab).size == 0
}

test "the largest head is shown whole with every other valve left alone" {
  set_time_limit(120s)
  var sheet = largest_sheet()
  sheet.exhaust = sheet.intake

  // Each valve is too loose, and only the next one's shim fits it.
  for index, place in sheet.layout.places() {
    shim = write_length(4000 + 100 * index)
    sheet.readings[place] = Reading { gap: "0.275", shim, is_left_alone: index % 2 == 1 }
  }

  tab = switch_to(sheet)
  expect totals(tab) == ["72 to fix", "0 to buy", "0 moves", "36 with no size"]
  shown = notes(tab)
  expect shown.count(note => note.contains("stays in a valve that’s left alone")) == 36
  expect shown.size == 37 and shown[36].split_text(", ").list().size == 37
  expect steps(tab).size == 0 and tab.count(css(".recheck input")) == 72
}

test "the largest head is shown whole with 36 stand-ins, and 36 empty valves that aren't planned" {
  set_time_limit(120s)
  var sheet = largest_sheet()
  sheet.turns_camshaft = true
  for place in sheet.layout.places() {
    sheet.readings[place] = match place.side {
      :intake => Reading { gap: "0.17", shim: "2.70", stand_in: 2000 }
      :exhaust => Reading { shim: "2.70", is_empty: true }
    }
  }

  tab = switch_to(sheet)
  tab.resize(360, 740)
  expect tab.count(css(".locked")) == 36 and not tab.overflows_horizontally(css("html"))
  expect notes(tab)[0].split_text("Exhaust").list().size == 37

  // Each entry adds a step before the others, and changes none of those.
  tab.type("Gap of Exhaust 1a", "0.27")
  tab.click("Step 36 is done")
  expect tab.texts(css(".step:has(:checked) .where")) == ["37. Intake 12c"]
  tab.type("Gap of Exhaust 1b", "0.27")
  tab.click("Tick all")
  expect tab.is_visible("1 of 38 done")
}

test "no line is cut off when every valve of the largest head needs its own size" {
  set_time_limit(120s)
  var sheet = largest_sheet()
  sheet.layout.has_two_banks = false
  sheet.exhaust = sheet.intake
  sheet.spares = []
  sheet.supplier = Supplier { thinnest: "2", thickest: "10", step: "0.1" }
  for index, place in sheet.layout.places() {
    shim = write_length(2000 + 100 * index)
    sheet.readings[place] = Reading { gap: "0.175", shim, is_worn: true }
  }

  tab = switch_to(sheet)
  expect shopping(tab).size == 72 and shopping(tab).last() == "1 ×|9.10|Exhaust 12c|9.075–9.125"
}
