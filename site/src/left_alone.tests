// The page, with valves that are marked to be left alone.
import test_tabs { BrowserTab, css, open_tab }
import ./helpers { sheet_of, sound }
import ./page_helpers {
  advice, box, clear_gaps, discs, enter, entries, notes, open_elsewhere, open_sheet, recheck_column,
  record_all, spares, steps, totals,
}
import ./sheets { Sheet }

with test_tabs

const intake_mark = "Intake 1: leave alone"
const exhaust_mark = "Exhaust 1: leave alone"

// Intake 1 is in range, but can take the spare and pass its own shim on to Exhaust 1.
fn open_chain() -> BrowserTab {
  open_sheet(Sheet { ..sheet_of(["0.15/2.50", "0.22/2.55"]), spares: [sound(2450)] })
}

fn expect_a_purchase_instead(tab: BrowserTab) {
  expect totals(tab) == ["1 to fix", "1 to buy", "1 move"] and notes(tab) == []
  expect steps(tab) == ["1. Exhaust 1 Out 2.55 to spares In 2.50 new"]
  expect tab.texts(css(".spare .use")) == []
  expect tab.is_checked(intake_mark) and advice(tab, "Intake 1") == "left alone"
  expect recheck_column(tab, :new_shim) == ["2.50", "left alone"]
    and recheck_column(tab, :expected_gap) == ["0.27", "0.15"]
}

test "a marked valve keeps its shim, even if another then needs a purchase" {
  tab = open_chain()
  if each(false, true) { tab.click(box) }
  expect totals(tab) == ["1 to fix", "0 to buy", "2 moves"] and not tab.is_checked(intake_mark)
  expect advice(tab, "Intake 1") == "2.45 from spares"
  expect advice(tab, "Exhaust 1") == "2.50 from Intake 1"
  tab.click(intake_mark)
  expect_a_purchase_instead(tab)
  expect discs(tab) == ["2.50", "2.50"]
  tab.click("Undo")
  expect totals(tab) == ["1 to fix", "0 to buy", "2 moves"] and not tab.is_checked(intake_mark)
}

test "the mark is the same after a reload, and in a file" {
  tab = open_chain()
  tab.click(intake_mark)
  tab.reload()
  expect_a_purchase_instead(tab)
  other = open_elsewhere(tab)
  expect_a_purchase_instead(other)
}

test "the German page has the mark too" {
  tab = open_chain()
  tab.click("Deutsch")
  tab.click("Einlass 1 belassen")
  expect advice(tab, "Einlass 1") == "wird belassen"
    and recheck_column(tab, :new_shim) == ["2,50", "wird belassen"]
}

test "marking a valve empty takes the mark off, and Undo puts it back" {
  tab = open_chain()
  tab.click(intake_mark)
  tab.click("Intake 1 is empty")
  expect entries(tab, "Intake 1") == "0.15/2.50 empty" and tab.is_disabled(intake_mark)
  expect totals(tab) == ["2 to fix", "1 to buy", "2 moves"]
  expect advice(tab, "Intake 1") == "2.45 from spares" and advice(tab, "Exhaust 1") == "2.50 to buy"
  tab.click("Undo")
  expect_a_purchase_instead(tab)
}

test "a worn shim is never left alone" {
  tab = open_chain()
  tab.click(intake_mark)
  tab.click("Shim of Intake 1 is worn")
  expect entries(tab, "Intake 1") == "0.15/2.50 worn" and tab.is_disabled(intake_mark)
  expect steps(tab)[0] == "1. Intake 1 Out 2.50 worn, discard In 2.45 from spares"
  tab.click("Shim of Intake 1 is worn")
  expect entries(tab, "Intake 1") == "0.15/2.50" and not tab.is_disabled(intake_mark)
}

test "a valve with a stand-in can't be marked" {
  tab = open_sheet(sheet_of(["0.12/2.50/2.55", "0.27/2.80"]))
  expect tab.is_disabled(intake_mark) and not tab.is_disabled(exhaust_mark)
}

test "a marked valve's shim doesn't stand in" {
  // The work on Intake 2 would free the only shim that can open the ring.
  tab = open_sheet(sheet_of(["0.22/2.50", "0.22/2.55", "0.27/2.30", "0.27/2.80"]))
  tab.click(box)
  expect steps(tab)[1] == "2. Intake 1 Out 2.50 for Exhaust 1 In stand-in 2.30 from spares"
  tab.click("Intake 2: leave alone")
  expect steps(tab) == [
    "1. Intake 1 Out 2.50 for Exhaust 1 Leave it empty",
    "2. Exhaust 1 Out 2.55 for Intake 1 In 2.50 from Intake 1",
    "3. Intake 1 Already empty In 2.55 from Exhaust 1",
  ]
  expect notes(tab)[0].starts_with("Intake 1 needs a stand-in of 1.72–2.67 mm.")
}

test "a tick for a step that the mark changes is from an earlier plan" {
  tab = open_chain()
  tab.click("Step 1 is done")
  tab.click(intake_mark)
  expect tab.has_text(css(".stale"), "since you ticked off Intake 1.")
  expect not tab.is_checked("Step 1 is done")
  before = tab.stored(:unsent, "sheet")
  tab.click("Record the work")
  expect tab.has_text(css(".obstacle"), "Some ticks are from an earlier plan.")
  expect before is not none and tab.stored(:unsent, "sheet") == before
  tab.click(intake_mark)
  expect tab.is_checked("Step 1 is done") and tab.count(css(".stale")) == 0
}

test "a marked valve needs no shim typed, and no note asks for one" {
  tab = open_chain()
  tab.click(intake_mark)
  enter(tab, "Shim of Intake 1", each("", "25x"))
  expect_a_purchase_instead(tab)
}

fn open_scarce_chain() -> BrowserTab {
  tab = open_chain()
  tab.click(intake_mark)
  tab.click("2.50 is sold out")
  tab
}

test "a valve that then gets no size is told that a shim fits but is left alone" {
  tab = open_scarce_chain()
  if each(false, true) { tab.click(box) }
  expect totals(tab) == ["1 to fix", "0 to buy", "0 moves", "1 with no size"] and steps(tab) == []
  expect notes(tab) == [
    "No size for Exhaust 1, which needs 2.47–2.52 mm. A shim fits but stays in a valve that’s left alone. The valve keeps its old shim, and is still out of range.",
  ]
  tab.click("Deutsch")
  expect notes(tab)[0].contains("Ein Shim passt, bleibt aber in einem Ventil, das belassen wird.")
  tab.click("Einlass 1 belassen")
  expect totals(tab) == ["1 zu richten", "0 zu kaufen", "2 Wechsel"]
}

test "that's said only of a shim that's typed and would fit, whatever its own gap" {
  tab = open_scarce_chain()
  if each(false, true) { enter(tab, "Gap of Intake 1", "") }
  for (shim, fits) in [
    ("2.469", false), ("2.47", true), ("2.52", true), ("2.521", false), ("", false),
  ] {
    enter(tab, "Shim of Intake 1", shim)
    expect notes(tab)[0]
      .contains(if fits { "left alone" } else { "Nothing on hand or for sale fits" })
  }
}

const loose_note = "Left alone, though out of range: Exhaust 1."

// Exhaust 1 is a hundredth too loose.
fn open_loose_exhaust() -> BrowserTab {
  tab = open_sheet(sheet_of(["0.17/2.50", "0.31/2.80"]))
  expect advice(tab, "Exhaust 1") == "2.85 to buy"
  tab.click(exhaust_mark)
  tab
}

test "a marked valve that's out of range is one to fix, and is named while its gap is known" {
  tab = open_loose_exhaust()
  for shim in ["2.80", ""] {
    enter(tab, "Shim of Exhaust 1", shim)
    expect totals(tab) == ["1 to fix", "0 to buy", "0 moves"] and notes(tab) == [loose_note]
    expect recheck_column(tab, :new_shim) == ["left alone", "stays"]
      and recheck_column(tab, :expected_gap) == ["", "0.17"]
    expect advice(tab, "Exhaust 1") == "left alone"
  }

  (field, typed) =
    each(("Gap of Exhaust 1", ""), ("Gap of Exhaust 1", "31"), ("Exhaust: largest gap", ""))
  enter(tab, field, typed)
  expect totals(tab) == ["0 to fix", "0 to buy", "0 moves", "1 not planned"]
  expect notes(tab) == ["Not planned, because an entry is missing or can’t be read: Exhaust 1."]
  expect recheck_column(tab, :new_shim) == ["left alone", "stays"]
    and recheck_column(tab, :expected_gap) == ["", "0.17"]
}

test "that note and the valve's row are printed, in both languages" {
  tab = open_loose_exhaust()
  tab.resize(700, 1000)
  tab.set_printing(true)
  expect tab.is_visible(loose_note) and recheck_column(tab, :new_shim) == ["left alone", "stays"]
  tab.visit("/?lang=de")
  expect tab.is_visible("Belassen, obwohl außerhalb des Solls: Auslass 1.")
}

test "one note names all such valves of the head, and one with no gap keeps its warning" {
  tab = open_sheet(sheet_of(["0.14/2.50", "0.27/2.80", "0/2.50", "0.31/2.80"]))
  for valve in ["Intake 1", "Exhaust 1", "Intake 2", "Exhaust 2"] {
    tab.click("{valve}: leave alone")
  }

  expect totals(tab) == ["3 to fix", "0 to buy", "0 moves"] and notes(tab).size == 2
  expect notes(tab)[0] == "Left alone, though out of range: Intake 1, Intake 2, and Exhaust 2."
  expect notes(tab)[1].starts_with("No gap at Intake 2.")
  tab.type("Cylinders", "1")
  expect notes(tab) == ["Left alone, though out of range: Intake 1."]
}

test "recording a new gap keeps the mark, and clearing the gaps takes it off" {
  tab = open_loose_exhaust()
  shim = each("2.80", "")
  enter(tab, "Shim of Exhaust 1", shim)
  enter(tab, "Gap of Exhaust 1 afterward", "0.29")
  tab.click("Record the work")
  expect entries(tab, "Exhaust 1") == "0.29/{shim} alone"
  expect notes(tab) == ["Every valve is in range. There’s nothing to swap."]
  clear_gaps(tab)
  expect entries(tab, "Exhaust 1") == "/{shim}"
  tab.click("Undo")
  expect entries(tab, "Exhaust 1") == "0.29/{shim} alone"
}

test "the mark sets aside a gap that was measured with a new shim, but not with the valve's own" {
  tab = open_sheet(sheet_of(["0.17/2.50", "0.31/2.80"]))
  enter(tab, "Gap of Intake 1 afterward", "0.18")
  enter(tab, "Gap of Exhaust 1 afterward", "0.26")
  for mark in [intake_mark, exhaust_mark] { tab.click(mark) }
  expect tab.has_text(css(".stale-gaps"), "since you measured Exhaust 1 again")
  tab.click("Forget those gaps")
  tab.click("Record the work")
  expect entries(tab, "Intake 1") == "0.18/2.50 alone"
  expect entries(tab, "Exhaust 1") == "0.31/2.80 alone"
}

test "a ring that the mark breaks is recorded, and is finished once the mark is off" {
  tab = open_sheet(Sheet { ..sheet_of(["0.22/2.50", "0.22/2.55"]), spares: [sound(2700)] })
  tab.click(box)
  expect steps(tab).size == 3
  tab.click(intake_mark)
  expect totals(tab) == ["2 to fix", "1 to buy", "1 move"]
  expect steps(tab) == ["1. Exhaust 1 Out 2.55 to spares In 2.50 new"]
  record_all(tab)
  expect spares(tab) == "2.55 2.70" and entries(tab, "Intake 1") == "0.22/2.50 alone"
  expect notes(tab)[0] == "Left alone, though out of range: Intake 1." and steps(tab) == []
  tab.click(intake_mark)
  expect steps(tab) == ["1. Intake 1 Out 2.50 to spares In 2.55 from spares"]
}
