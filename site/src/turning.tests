// The page, for an engine whose camshaft is turned between valves.
import test_tabs { BrowserTab, css, open_tab }
import ./helpers { sheet_of }
import ./page_helpers { advice, open_sheet }

with test_tabs

const box = "Camshaft is turned between valves"

fn open_turning(valves: [Str]) -> BrowserTab {
  tab = open_sheet(sheet_of(valves))
  tab.click(box)
  tab
}

fn totals(tab: BrowserTab) -> Text { tab.texts(css(".totals span"))[1..].join(", ") }

fn steps(tab: BrowserTab) -> List<Text> { tab.texts(css(".step")) }

fn notes(tab: BrowserTab) -> List<Text> { tab.texts(css("#plan .note")) }

test "the box is off at first, and is saved and printed in both languages" {
  tab = open_tab("/")
  expect not tab.is_checked(box) and tab.count(css(".letterhead .turning")) == 0
  tab.click(box)
  tab.reload()
  expect tab.is_checked(box)
  tab.set_printing(true)
  expect tab.texts(css(".letterhead .turning")) == [box]
  tab.visit("/?lang=de")
  expect tab.texts(css(".letterhead .turning"))
    == ["Nockenwelle wird zwischen den Ventilen gedreht"]
}

test "a valve with no size keeps its shim, even if another then needs a purchase" {
  tab = open_turning(["0.12/2.50", "0.22/2.55"])
  expect totals(tab) == "1 to buy, 1 move, 1 with no size"
  expect steps(tab) == ["1. Exhaust 1 Out 2.55 to spares In 2.50 new"]
  expect notes(tab)[0].ends_with("The valve keeps its old shim, and is still out of range.")
  tab.click(box)
  expect totals(tab) == "0 to buy, 1 move, 1 with no size"
  expect advice(tab, "Exhaust 1") == "2.50 from Intake 1"
}

test "a valve that then gets no size is told that a shim fits but stays" {
  tab = open_turning(["0.12/2.50", "0.22/2.55"])
  tab.click("2.50 is sold out")
  expect totals(tab) == "0 to buy, 0 moves, 2 with no size" and steps(tab) == []
  expect notes(tab)[0].contains("Nothing on hand or for sale fits.")
  expect notes(tab)[1]
    == "No size for Exhaust 1, which needs 2.47–2.52 mm. A shim fits but stays where it is, since its own valve has no size either. The valve keeps its old shim, and is still out of range."
}
