import json
import test_tabs { css, open_tab }
import ./example { example_sheet }
import ./head { Layout }
import ./jobs { Shim }
import ./lengths { write_length }
import ./page_helpers { advice, enter, notes, record_all, shopping, steps, totals }
import ./sheets { Limits, Reading }

with test_tabs

test "the printout has the plan and the cells to fill in, and none of the controls" {
  tab = open_tab("/")
  expect tab.is_visible("Print") and not tab.is_visible(css(".letterhead"))
  tab.set_printing(true)
  expect tab.texts(css(".letterhead b")) == ["2800 DOHC, 1972"]
  for part in ["#plan .note", ".shopping", ".map", ".order"] { expect tab.is_visible(css(part)) }
  expect tab.is_visible("Gap of Intake 6 afterward")
  for control in ["Print", "Gap of Intake 6", "Add", "Copy", "Tick all", "Record the work"] {
    expect not tab.is_visible(control)
  }
}

test "the German page has the same sheet, with decimal commas" {
  tab = open_tab("/")
  enter(tab, "Gap of Intake 1", "0.19")
  tab.click("Deutsch")
  expect tab.value("Spiel an Einlass 1") == "0,19"
  expect advice(tab, "Auslass 1") == "2,55 aus Einlass 2"
  expect tab.has_text(css("#plan"), "Keine Stärke für Auslass 6: Nötig sind 2,22–2,27 mm.")
  tab.click("English")
  expect tab.value("Gap of Intake 1") == "0.19"
}

test "the German swap order and shopping list say what the English ones do" {
  tab = open_tab("/")
  tab.click("Deutsch")
  expect steps(tab) == [
    "1. Einlass 3 Raus 2,45 für Auslass 3 Rein 2,40 aus dem Vorrat",
    "2. Auslass 3 Raus 2,50 in den Vorrat Rein 2,45 aus Einlass 3",
    "3. Auslass 1 Raus 2,60 für Einlass 2 Leer lassen",
    "4. Einlass 2 Raus 2,55 für Auslass 1 Rein 2,60 aus Auslass 1",
    "5. Auslass 1 Schon leer Rein 2,55 aus Einlass 2",
    "6. Einlass 4 Raus 2,70 zum Schrott Rein 2,70 neu",
    "7. Auslass 5 Raus 2,75 für Einlass 6 Rein 2,65 neu",
    "8. Einlass 6 Raus 2,80 in den Vorrat Rein 2,75 aus Auslass 5",
  ]
  expect shopping(tab) == ["1 ×|2,65|Auslass 5|2,62–2,67", "1 ×|2,70|Einlass 4|2,68–2,73"]
}

test "nothing sticks out on a phone, even with the largest head" {
  tab = open_tab("/")
  tab.resize(360, 740)
  expect not tab.overflows_horizontally(css("html"))
  tab.type("Cylinders", "12")
  tab.type("Intake valves", "3 per cylinder")
  expect not tab.overflows_horizontally(css("html"))
}

test "no clicking or typing makes the page panic" {
  set_time_limit(5m)
  open_tab("/").run_random_steps(150)
}

test "the largest head is planned and shown whole, with a hundred spares" {
  set_time_limit(120s)
  var sheet = example_sheet()
  sheet.layout = Layout { cylinders: 12, intakes: 3, exhausts: 3, has_two_banks: true }
  sheet.exhaust = sheet.intake
  sheet.spares = List.filled(100, Shim { thickness: 1000 })

  // Each valve is too loose, and only the next one's shim fits it. The last needs a spare of 9.20.
  for index, place in sheet.layout.places() {
    sheet.readings[place] = Reading { gap: "0.275", shim: write_length(2000 + 100 * index) }
  }

  tab = open_tab("/")
  tab.store(:unsent, "sheet", json.encode(sheet))
  enter(tab, "Thicknesses to add", "9.2")
  expect totals(tab) == ["72 to fix", "0 to buy", "72 moves"]
  expect steps(tab).size == 72 and tab.count(css(".recheck input")) == 72
}

test "the largest head is shown whole when its 36 rings share one stand-in, or have none" {
  set_time_limit(120s)
  var sheet = example_sheet()
  sheet.layout = Layout { cylinders: 12, intakes: 3, exhausts: 3, has_two_banks: true }
  sheet.turns_camshaft = true
  sheet.exhaust = Limits { min: "0.175", max: "0.175" }
  sheet.intake = sheet.exhaust
  sheet.spares = List.filled(100, Shim { thickness: 1000 })

  // Each valve needs the shim of the other one in its pair.
  for index, place in sheet.layout.places() {
    gap = if index % 2 == 0 { "0.185" } else { "0.165" }
    sheet.readings[place] = Reading { gap, shim: write_length(3101 + 10 * index) }
  }

  tab = open_tab("/")
  tab.store(:unsent, "sheet", json.encode(sheet))
  expect steps(tab).size == 108 and shopping(tab).size == 36
  enter(tab, "Thicknesses to add", "3.05")
  expect totals(tab) == ["72 to fix", "0 to buy", "72 moves"]
  expect tab.count(css(".half[data-source=stand-in]")) == 72 and tab.is_visible("Nothing to buy.")
  record_all(tab)
  expect tab.count(css(".spare")) == 101 and steps(tab).size == 0
}

test "the largest head is shown whole with every other valve left alone" {
  set_time_limit(120s)
  var sheet = example_sheet()
  sheet.layout = Layout { cylinders: 12, intakes: 3, exhausts: 3, has_two_banks: true }
  sheet.exhaust = sheet.intake
  sheet.spares = List.filled(100, Shim { thickness: 1000 })

  // Each valve is too loose, and only the next one's shim fits it.
  for index, place in sheet.layout.places() {
    shim = write_length(4000 + 100 * index)
    sheet.readings[place] = Reading { gap: "0.275", shim, is_left_alone: index % 2 == 1 }
  }

  tab = open_tab("/")
  tab.store(:unsent, "sheet", json.encode(sheet))
  expect totals(tab) == ["72 to fix", "0 to buy", "0 moves", "36 with no size"]
  shown = notes(tab)
  expect shown.count(note => note.contains("stays in a valve that’s left alone")) == 36
  expect shown.size == 37 and shown[36].split_text(", ").list().size == 37
  expect steps(tab).size == 0 and tab.count(css(".recheck input")) == 72
}

test "the largest head is shown whole with 36 stand-ins, and 36 empty valves that aren't planned" {
  set_time_limit(120s)
  var sheet = example_sheet()
  sheet.layout = Layout { cylinders: 12, intakes: 3, exhausts: 3, has_two_banks: true }
  sheet.turns_camshaft = true
  sheet.spares = List.filled(100, Shim { thickness: 1000 })
  for place in sheet.layout.places() {
    sheet.readings[place] = match place.side {
      :intake => Reading { gap: "0.17", shim: "2.70", stand_in: 2000 }
      :exhaust => Reading { shim: "2.70", is_empty: true }
    }
  }

  tab = open_tab("/")
  tab.store(:unsent, "sheet", json.encode(sheet))
  tab.resize(360, 740)
  expect tab.count(css(".locked")) == 36 and not tab.overflows_horizontally(css("html"))
  expect notes(tab)[0].split_text("Exhaust").list().size == 37

  // Each entry adds a step before the others, and changes none of those.
  tab.type("Gap of Exhaust 1a", "0.27")
  tab.click("Step 36 is done")
  expect tab.texts(css(".step:has(:checked) .where")) == ["37. Intake 12c"]
  tab.type("Gap of Exhaust 1b", "0.27")
  tab.click("Tick all")
  expect tab.is_visible("1 of 38 done")
}
