import test_tabs { css, open_tab }
import ./page_helpers { discs }

with test_tabs

test "each disc shows the shim that its valve ends up with" {
  tab = open_tab("/")
  expect discs(tab).join(" ") == "2.50 2.55 2.60 2.65 2.40 2.45 2.70 2.35 2.60 2.65 2.75 ?"
  expect tab.texts(css(".map [data-source=shop] .name")) == ["Intake 4", "Exhaust 5"]
  expect tab.texts(css(".map [data-source=spares] .name")) == ["Intake 3"]
}

test "an arrow points from the valve that gives a shim to the one that gets it" {
  tab = open_tab("/")
  expect tab.count(css(".move")) == 4

  // The first goes up from Intake 3, at (194, 170), to Exhaust 3, at (194, 50).
  expect tab.attribute(css(".move:first-of-type"), "d") == "M187 150C187 130 187 94 187 74"
}

test "pointing at a disc fades the arrows that aren't its own" {
  tab = open_tab("/")
  tab.hover(css(".map .disc", showing: "Intake 2"))
  expect tab.count(css(".move.faded")) == 2
  tab.hover(css(".map h3"))
  expect tab.count(css(".move.faded")) == 0
}
