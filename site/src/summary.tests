import test_tabs { css, open_tab }
import ./helpers { sheet_of }
import ./page_helpers { advice, box, enter, notes, open_sheet, steps, totals }

with test_tabs

test "the example's totals, and its valve that has no size" {
  tab = open_tab("/")
  expect totals(tab) == ["8 to fix", "2 to buy", "7 moves", "1 with no size"]
  expect notes(tab) == [
    "No size for Exhaust 6, which needs 2.22–2.27 mm. Nothing on hand or for sale fits. If you find a shim that does, add it to the spares. The valve keeps its old shim, and is still out of range.",
  ]
}

test "a valve that loses the only shim that fits is told so, and that it's left empty" {
  tab = open_tab("/")
  tab.type("Cylinders", "1")
  enter(tab, "Gap of Intake 1", "0,15")
  enter(tab, "Shim of Intake 1", "2,55")
  tab.click("Shim of Exhaust 1 is worn")
  tab.click("2.50 is sold out")
  expect notes(tab) == [
    "No size for Exhaust 1, which needs 2.51–2.56 mm. Every shim on hand that fits is needed elsewhere, and none is for sale. The valve is left without a shim.",
  ]
}

test "the page says that all is well only when every valve is measured and in range" {
  tab = open_tab("/")
  tab.type("Cylinders", "1")
  enter(tab, "Gap of Exhaust 1", "")
  expect notes(tab) == ["Not planned, because an entry is missing or can’t be read: Exhaust 1."]
  expect totals(tab) == ["0 to fix", "0 to buy", "0 moves", "1 not planned"]
  enter(tab, "Gap of Exhaust 1", "0,3")
  expect notes(tab) == ["Every valve is in range. There’s nothing to swap."]
}

test "a gap of nothing gets a warning" {
  tab = open_tab("/")
  enter(tab, "Gap of Intake 5", "0")
  expect tab.has_text(css("#plan"), "No gap at Intake 5. A valve that’s held open")
  expect totals(tab).has("9 to fix")
}

test "a good valve's unknown shim is asked for, since it might save a purchase" {
  tab = open_tab("/")
  enter(tab, "Shim of Intake 1", "")
  expect tab.has_text(css("#plan"), "Type the shims of Intake 1 too")
  expect totals(tab) == ["8 to fix", "2 to buy", "7 moves", "1 with no size"]
  enter(tab, "Thicknesses to add", "2,25 2,65 2,7")
  expect not tab.has_text(css("#plan"), "Type the shims of Intake 1 too")
}

test "a valve that's out of range counts as one to fix before its shim is typed" {
  tab = open_tab("/")
  tab.type("Cylinders", "1")
  enter(tab, "Shim of Exhaust 1", "")
  expect totals(tab) == ["1 to fix", "0 to buy", "0 moves", "1 not planned"]
}

test "an unknown shim is asked for while a valve has no size, even with nothing to buy" {
  tab = open_tab("/")
  enter(tab, "Shim of Intake 1", "")
  enter(tab, "Thicknesses to add", "2,65 2,7")
  expect totals(tab).has("0 to buy")
  expect tab.has_text(css("#plan"), "Type the shims of Intake 1 too")
}

test "with the box on, a valve with no size keeps its shim, even if another then needs a purchase" {
  tab = open_sheet(sheet_of(["0.12/2.50", "0.22/2.55"]))
  tab.click(box)
  expect totals(tab) == ["2 to fix", "1 to buy", "1 move", "1 with no size"]
  expect steps(tab) == ["1. Exhaust 1 Out 2.55 to spares In 2.50 new"]
  expect notes(tab)[0].ends_with("The valve keeps its old shim, and is still out of range.")
  tab.click(box)
  expect totals(tab) == ["2 to fix", "0 to buy", "1 move", "1 with no size"]
  expect advice(tab, "Exhaust 1") == "2.50 from Intake 1"
}

test "with the box on, a valve that then gets no size is told that a shim fits but stays" {
  tab = open_sheet(sheet_of(["0.12/2.50", "0.22/2.55"]))
  tab.click(box)
  tab.click("2.50 is sold out")
  expect totals(tab) == ["2 to fix", "0 to buy", "0 moves", "2 with no size"] and steps(tab) == []
  expect notes(tab)[0].contains("Nothing on hand or for sale fits.")
  expect notes(tab)[1]
    == "No size for Exhaust 1, which needs 2.47–2.52 mm. A shim fits but stays where it is, since its own valve has no size either. The valve keeps its old shim, and is still out of range."
}

test "the notes come in their order, the gravest first" {
  tab = open_sheet(sheet_of(["/2.50", "0.31/2.80", "0/2.40", "0.27/", "0.17/2.70", "0.27/2.80"]))
  for mark in [box, "Intake 1 is empty", "Exhaust 1: leave alone", "Intake 3 is empty"] {
    tab.click(mark)
  }

  expect totals(tab) == ["4 to fix", "1 to buy", "1 move", "1 with no size", "1 not planned"]
  wanted = [
    ("danger", "Empty and not planned: Intake 1."),
    ("danger", "No size for Intake 2, which needs 2.20–2.25 mm."),
    ("danger", "Intake 3 needs a stand-in of 1.87–2.82 mm."),
    ("warning", "Left alone, though out of range: Exhaust 1."),
    ("warning", "No gap at Intake 2."),
    ("warning", "Not planned, because an entry is missing or can’t be read: Intake 1."),
    ("hint", "Type the shims of Exhaust 2 too"),
  ]
  expect notes(tab).size == wanted.size
  for at, (gravity, start) in wanted {
    expect notes(tab)[at].starts_with(start)
    expect tab.texts(css("#plan .note[data-gravity={gravity}]")).has(notes(tab)[at])
  }
}
