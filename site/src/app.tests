import test_tabs { css, open_tab }
import ./page_helpers { advice, enter, entries, shopping, spares, steps, totals }

with test_tabs

test "the example in README.md runs as it's shown there" {
  tab = open_tab("/")
  tab.click("Start with my engine")
  tab.type("Cylinders", "2")
  for (side, least, most) in [("Intake", "0.15", "0.20"), ("Exhaust", "0.25", "0.30")] {
    enter(tab, "{side}: smallest gap", least)
    enter(tab, "{side}: largest gap", most)
  }

  for (valve, gap, shim) in [
    ("Intake 1", "0.27", "2.50"),
    ("Exhaust 1", "0.22", "2.55"),
    ("Intake 2", "0.17", "2.70"),
    ("Exhaust 2", "0.33", "2.80"),
  ] {
    enter(tab, "Gap of {valve}", gap)
    enter(tab, "Shim of {valve}", shim)
  }

  enter(tab, "Thicknesses to add", "2.60")
  expect totals(tab) == ["3 to fix", "1 to buy", "3 moves"]
  expect shopping(tab) == ["1 ×|2.85|Exhaust 2|2.83–2.88"]
  expect tab.texts(css(".run h4, .step")) == [
    "Starting with a spare",
    "1. Intake 1 Out 2.50 for Exhaust 1 In 2.60 from spares",
    "2. Exhaust 1 Out 2.55 to spares In 2.50 from Intake 1",
    "Once the new shims have come",
    "3. Exhaust 2 Out 2.80 to spares In 2.85 new",
  ]
  for step in ["Step 1 is done", "Step 2 is done"] { tab.click(step) }
  enter(tab, "Gap of Intake 1 afterward", "0.17")
  enter(tab, "Gap of Exhaust 1 afterward", "0.27")
  tab.click("Record the work")
  expect (entries(tab, "Intake 1"), entries(tab, "Exhaust 1")) == ("0.17/2.60", "0.27/2.50")
  expect spares(tab) == "2.55" and steps(tab) == ["1. Exhaust 2 Out 2.80 to spares In 2.85 new"]
}

test "the printout has the plan and the cells to fill in, and none of the controls" {
  tab = open_tab("/")
  expect tab.is_visible("Print") and not tab.is_visible(css(".letterhead"))
  tab.set_printing(true)
  expect tab.texts(css(".letterhead b")) == ["2800 DOHC, 1972"]
  for part in ["#plan .note", ".shopping", ".map", ".order"] { expect tab.is_visible(css(part)) }
  expect tab.is_visible("Gap of Intake 6 afterward")
  for control in ["Print", "Gap of Intake 6", "Add", "Copy", "Tick all", "Record the work"] {
    expect not tab.is_visible(control)
  }
}

test "the German page has the same sheet, with decimal commas" {
  tab = open_tab("/")
  enter(tab, "Gap of Intake 1", "0.19")
  tab.click("Deutsch")
  expect tab.value("Spiel an Einlass 1") == "0,19"
  expect advice(tab, "Auslass 1") == "2,55 aus Einlass 2"
  expect tab.has_text(css("#plan"), "Keine Stärke für Auslass 6: Nötig sind 2,22–2,27 mm.")
  tab.click("English")
  expect tab.value("Gap of Intake 1") == "0.19"
}

test "the German swap order and shopping list say what the English ones do" {
  tab = open_tab("/")
  tab.click("Deutsch")
  expect steps(tab) == [
    "1. Einlass 3 Raus 2,45 für Auslass 3 Rein 2,40 aus dem Vorrat",
    "2. Auslass 3 Raus 2,50 in den Vorrat Rein 2,45 aus Einlass 3",
    "3. Auslass 1 Raus 2,60 für Einlass 2 Leer lassen",
    "4. Einlass 2 Raus 2,55 für Auslass 1 Rein 2,60 aus Auslass 1",
    "5. Auslass 1 Schon leer Rein 2,55 aus Einlass 2",
    "6. Einlass 4 Raus 2,70 zum Schrott Rein 2,70 neu",
    "7. Auslass 5 Raus 2,75 für Einlass 6 Rein 2,65 neu",
    "8. Einlass 6 Raus 2,80 in den Vorrat Rein 2,75 aus Auslass 5",
  ]
  expect shopping(tab) == ["1 ×|2,65|Auslass 5|2,62–2,67", "1 ×|2,70|Einlass 4|2,68–2,73"]
}

test "nothing sticks out on a phone, even with the largest head" {
  tab = open_tab("/")
  tab.resize(360, 740)
  expect not tab.overflows_horizontally(css("html"))
  tab.type("Cylinders", "12")
  tab.type("Intake valves", "3 per cylinder")
  expect not tab.overflows_horizontally(css("html"))
}

test "no clicking or typing makes the page panic" {
  set_time_limit(5m)
  open_tab("/").run_random_steps(150)
}
