import test_tabs { css, open_tab }
import ./page_helpers { advice, box, enter }

with test_tabs

test "the grid follows the layout, and a cylinder that comes back has its entries" {
  tab = open_tab("/")
  tab.type("Cylinders", "2")
  tab.type("Intake valves", "2 per cylinder")
  expect tab.texts(css(".valve h4"))
    == ["Exhaust 1", "Intake 1a", "Intake 1b", "Exhaust 2", "Intake 2a", "Intake 2b"]
  tab.type("Cylinders", "6")
  expect tab.value("Gap of Exhaust 6") == "0.17"
}

test "two banks face each other with their intakes" {
  tab = open_tab("/")
  tab.type("Cylinders", "2")
  tab.click("Two banks")
  expect tab.count(css(".head")) == 2
  expect tab.texts(css(".valve h4")) == ["Exhaust 1", "Intake 1", "Intake 2", "Exhaust 2"]
}

test "a wider range changes the plan for that side alone" {
  tab = open_tab("/")
  enter(tab, "Exhaust: smallest gap", "0,17")
  expect advice(tab, "Exhaust 6") == "stays"
  expect advice(tab, "Intake 3") == "2.40 from spares"
}

test "a range that's backward or half typed is explained, and its valves get no advice" {
  tab = open_tab("/")
  enter(tab, "Intake: largest gap", "0,1")
  expect tab.is_visible("Put the smaller gap first.")
  expect advice(tab, "Intake 3") == ""
  enter(tab, "Intake: largest gap", "")
  expect tab.is_visible("Enter both ends, such as 0.15 and 0.20.")
}

test "the exhausts are counted apart from the intakes" {
  tab = open_tab("/")
  tab.type("Cylinders", "1")
  tab.type("Exhaust valves", "3 per cylinder")
  expect tab.texts(css(".valve h4")) == ["Exhaust 1a", "Exhaust 1b", "Exhaust 1c", "Intake 1"]
}

test "the box is off at first, and is saved and printed in both languages" {
  tab = open_tab("/")
  expect not tab.is_checked(box) and tab.count(css(".letterhead .turning")) == 0
  tab.click(box)
  tab.reload()
  expect tab.is_checked(box)
  tab.set_printing(true)
  expect tab.texts(css(".letterhead .turning")) == [box]
  tab.visit("/?lang=de")
  expect tab.texts(css(".letterhead .turning"))
    == ["Nockenwelle wird zwischen den Ventilen gedreht"]
}
