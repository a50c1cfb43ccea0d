import test_tabs { css, open_tab }
import ./page_helpers { advice, enter }

with test_tabs

test "only a size that isn't struck out is bought" {
  tab = open_tab("/")
  expect tab.texts(css(".size[aria-pressed=true]")) == ["2.20", "2.25", "2.40", "2.55"]
  tab.click("2.25 is sold out")
  tab.click("2.70 is sold out")
  expect advice(tab, "Exhaust 6") == "2.25 to buy"
  expect advice(tab, "Intake 4") == "No size 2.68–2.73"
  expect tab.texts(css(".size[data-source=shop]")) == ["2.25", "2.65"]
}

test "a finer series is bought to the micrometer" {
  tab = open_tab("/")
  enter(tab, "In steps of", "0,025")
  expect advice(tab, "Exhaust 6") == "2.225 to buy"
}

test "a series that makes no sense is explained, and nothing is bought" {
  tab = open_tab("/")
  enter(tab, "Thickest", "2")
  expect tab.is_visible("These don’t make a series of 1 to 400 sizes, so the plan buys nothing.")
  expect advice(tab, "Intake 4") == "No size 2.68–2.73"
}

test "the series runs between the two ends that are typed" {
  tab = open_tab("/")
  enter(tab, "Thinnest", "2,7")
  enter(tab, "Thickest", "2,8")
  expect tab.texts(css(".size")) == ["2.70", "2.75", "2.80"]
}
