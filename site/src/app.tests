import test_tabs { css, open_tab }
import ./page_helpers { advice, enter }

with test_tabs

test "the printout has the plan and the cells to fill in, and none of the controls" {
  tab = open_tab("/")
  expect tab.is_visible("Print") and not tab.is_visible(css(".letterhead"))
  tab.set_printing(true)
  expect tab.texts(css(".letterhead b")) == ["2800 DOHC, 1972"]
  for part in ["#plan .note", ".shopping", ".map", ".order"] { expect tab.is_visible(css(part)) }
  expect tab.is_visible("Gap of Intake 6 afterward")
  for control in ["Print", "Gap of Intake 6", "Add", "Copy", "Tick all", "Record the work"] {
    expect not tab.is_visible(control)
  }
}

test "the German page has the same sheet, with decimal commas" {
  tab = open_tab("/")
  enter(tab, "Gap of Intake 1", "0.19")
  tab.click("Deutsch")
  expect tab.value("Spiel an Einlass 1") == "0,19"
  expect advice(tab, "Auslass 1") == "2,55 aus Einlass 2"
  expect tab.has_text(css("#plan"), "Keine Stärke für Auslass 6: Nötig sind 2,22–2,27 mm.")
  tab.click("English")
  expect tab.value("Gap of Intake 1") == "0.19"
}

test "nothing sticks out on a phone, even with the largest head" {
  tab = open_tab("/")
  tab.resize(360, 740)
  expect not tab.overflows_horizontally(css("html"))
  tab.type("Cylinders", "12")
  tab.type("Intake valves", "3 per cylinder")
  expect not tab.overflows_horizontally(css("html"))
}

test "no clicking or typing makes the page panic" {
  set_time_limit(120s)
  open_tab("/").run_random_steps(150)
}
