// The page, with valves that need a stand-in or hold one.
import test_tabs { BrowserTab, css, open_tab }
import ./helpers { SmallJob, sheet_of, sound, worn }
import ./jobs { Shim }
import ./page_helpers {
  advice, box, clear_gaps, discs, enter, entries, notes, open_elsewhere, open_sheet, recheck_column,
  record_all, refusal, shopping, spares, steps, tile, totals, verdict,
}

with test_tabs

fn open_turning(valves: [Str], drawer: List<Shim> = []) -> BrowserTab {
  var sheet = sheet_of(valves)
  sheet.spares = drawer
  tab = open_sheet(sheet)
  tab.click(box)
  tab
}

// Each valve needs the other's shim.
const ring: List<Str> = ["0.22/2.50", "0.22/2.55"]

fn open_ring() -> BrowserTab {
  open_turning(ring, drawer: [sound(2300), sound(2700), worn(2720), sound(2750)])
}

fn open_waiting_ring() -> BrowserTab { open_turning(ring + ["0.27/2.30", "0.27/2.80"]) }

fn open_worn_intake() -> BrowserTab {
  tab = open_turning(["0.12/2.50", "0.22/2.55"])
  tab.click("Shim of Intake 1 is worn")
  tab
}

fn open_empty_pair() -> BrowserTab {
  tab = open_turning(["0.17/2.50", "0.27/2.80"], drawer: [sound(2300)])
  for valve in ["Intake 1", "Exhaust 1"] { tab.click("{valve} is empty") }
  tab
}

fn headings(tab: BrowserTab) -> List<Text> { tab.texts(css(".run h4")) }

// The steps that borrow a stand-in, and the notes where there's none.

const ring_left_empty: List<Text> = [
  "1. Intake 1 Out 2.50 for Exhaust 1 Leave it empty",
  "2. Exhaust 1 Out 2.55 for Intake 1 In 2.50 from Intake 1",
  "3. Intake 1 Already empty In 2.55 from Exhaust 1",
]

test "a ring is opened with the thickest sound spare that will do" {
  tab = open_ring()
  expect totals(tab) == ["2 to fix", "0 to buy", "2 moves"]
    and recheck_column(tab, :expected_gap) == ["0.27", "0.17"]
  expect headings(tab) == ["Trading in a ring, with a stand-in"]
  expect steps(tab) == [
    "1. Exhaust 1 Out 2.55 for Intake 1 In stand-in 2.70 from spares",
    "2. Intake 1 Out 2.50 for Exhaust 1 In 2.55 from Exhaust 1",
    "3. Exhaust 1 Out stand-in 2.70 to spares In 2.50 from Intake 1",
  ]
  tab.click("Spare 3, 2.72, is worn")
  expect steps(tab)[0] == "1. Exhaust 1 Out 2.55 for Intake 1 In stand-in 2.72 from spares"
  tab.click(box)
  expect steps(tab) == ring_left_empty
}

test "the German steps name the stand-in too" {
  tab = open_ring()
  tab.click("Deutsch")
  expect headings(tab) == ["Ringtausch mit einem Platzhalter"]
  expect steps(tab) == [
    "1. Auslass 1 Raus 2,55 für Einlass 1 Rein Platzhalter 2,70 aus dem Vorrat",
    "2. Einlass 1 Raus 2,50 für Auslass 1 Rein 2,55 aus Auslass 1",
    "3. Auslass 1 Raus Platzhalter 2,70 in den Vorrat Rein 2,50 aus Einlass 1",
  ]
}

test "a tick doesn't pass to a step with another stand-in, or with none" {
  tab = open_ring()
  tab.click(each("Step 1 is done", "Step 3 is done"))
  tab.click(each("Spare 3, 2.72, is worn", box))
  expect tab.has_text(css(".stale"), "since you ticked off Exhaust 1.")
}

test "a ring waits for the new shims if only that work frees a stand-in" {
  tab = open_waiting_ring()
  expect totals(tab) == ["3 to fix", "1 to buy", "3 moves"]
    and headings(tab) == ["Once the new shims have come"]
  expect steps(tab) == [
    "1. Intake 2 Out 2.30 to spares In 2.40 new",
    "2. Intake 1 Out 2.50 for Exhaust 1 In stand-in 2.30 from spares",
    "3. Exhaust 1 Out 2.55 for Intake 1 In 2.50 from Intake 1",
    "4. Intake 1 Out stand-in 2.30 to spares In 2.55 from Exhaust 1",
  ]
}

test "a ring doesn't wait if that work frees none that will do" {
  tab = open_turning(ring + ["0.27/3.00", "0.27/2.80"])
  expect steps(tab) == ring_left_empty + ["4. Intake 2 Out 3.00 to spares In 3.10 new"]
}

test "a worn valve with no size comes last, and is left with a stand-in and a warning" {
  tab = open_worn_intake()
  expect totals(tab) == ["2 to fix", "1 to buy", "1 move", "1 with no size"]
    and recheck_column(tab, :expected_gap) == ["0.27", ""]
  expect steps(tab) == [
    "1. Exhaust 1 Out 2.55 to spares In 2.50 new",
    "2. Intake 1 Out 2.50 worn, discard In stand-in 2.55 from spares",
  ]
  expect notes(tab) == [
    "No size for Intake 1, which needs 2.42–2.47 mm. Nothing on hand or for sale fits. If you find a shim that does, add it to the spares. The valve is left with a stand-in. Don’t run the engine.",
  ]
}

test "of two empty valves, one gets the only stand-in, and the other the first new shim" {
  tab = open_empty_pair()
  expect totals(tab) == ["2 to fix", "2 to buy", "2 moves"]
  expect headings(tab) == ["A stand-in for a valve that’s empty", "Once the new shims have come"]
  expect steps(tab) == [
    "1. Exhaust 1 Already empty In stand-in 2.30 from spares",
    "2. Intake 1 Already empty In 2.50 new",
    "3. Exhaust 1 Out stand-in 2.30 to spares In 2.80 new",
  ]
}

test "a ring with no stand-in leaves a valve empty, and says what would stand in" {
  tab = open_turning(ring)
  for spare in ["1.71", "1.72"] {
    expect steps(tab) == ring_left_empty and totals(tab) == ["2 to fix", "0 to buy", "2 moves"]
    expect headings(tab) == ["Trading in a ring. Don’t turn the camshaft while a valve is empty."]
    expect notes(tab).size == 1
      and notes(tab)[0].starts_with("Intake 1 needs a stand-in of 1.72–2.67 mm.")
    expect shopping(tab) == ["|stand-in|Intake 1|1.72–2.67"]
    tab.click("Copy")
    expect tab.copied() == "Intake 1 needs a stand-in of 1.72–2.67 mm."
    enter(tab, "Thicknesses to add", spare)
  }

  expect steps(tab)[0] == "1. Intake 1 Out 2.50 for Exhaust 1 In stand-in 1.72 from spares"
  expect notes(tab) == [] and tab.is_visible("Nothing to buy.")
}

test "the empty valve that gets no stand-in is named after the purchases, in both languages" {
  tab = open_empty_pair()
  expect notes(tab).size == 1
    and notes(tab)[0].starts_with("Intake 1 needs a stand-in of 1.67–2.62")
  tab.click("Deutsch")
  expect notes(tab)[0].starts_with("Einlass 1 braucht einen Platzhalter von 1,67–2,62 mm.")
  expect shopping(tab).last() == "|Platzhalter|Einlass 1|1,67–2,62"
  tab.click("Kopieren")
  expect tab.copied()
    == "1 × 2,50 mm\n1 × 2,80 mm\nEinlass 1 braucht einen Platzhalter von 1,67–2,62 mm."
}

test "a valve that's empty until a step frees its stand-in is named too, but not with the box off" {
  tab = open_worn_intake()
  tab.click("Intake 1 is empty")
  expect steps(tab)[1] == "2. Intake 1 Already empty In stand-in 2.55 from spares"
  expect headings(tab) == ["Once the new shims have come"]
  expect notes(tab)[1].starts_with("Intake 1 needs a stand-in of 1.62–2.57 mm.")
  tab.click(box)
  expect notes(tab).size == 1 and shopping(tab) == ["1 ×|2.50|Exhaust 1|2.47–2.52"]
}

test "the spares show which is borrowed" {
  tab = open_ring()
  expect tab.texts(css(".spare .use")) == ["borrowed"]
  expect tab.texts(css(".spare[data-source=stand-in] .disc")) == ["2.70"]
  tab.click(box)
  expect tab.texts(css(".spare .use")) == []
}

// Recording work with stand-ins.

test "a stand-in that's returned is among the spares again" {
  (tab, left) = match each(1, 2, 3) {
    1 => (open_ring(), "2.30 2.70 2.72 2.75")
    2 => (open_waiting_ring(), "2.30")
    else => (open_empty_pair(), "2.30")
  }

  planned = discs(tab)
  record_all(tab)
  expect spares(tab) == left and tab.count(css(".valve .stand-in")) == 0
  expect [entries(tab, "Intake 1"), entries(tab, "Exhaust 1")] == planned[..2].map(it => "/{it}")
}

fn stop_after_the_first_step() -> BrowserTab {
  tab = open_ring()
  tab.click("Step 1 is done")
  tab.click("Record the work")
  tab
}

test "half a ring is recorded with its stand-in, after a reload, in a file and with the box off" {
  tab = stop_after_the_first_step()
  other = open_elsewhere(tab)
  expect other.is_checked(box)
  if each(false, true) { tab.reload() }
  if each(false, true) { tab.click(box) }

  for page in [tab, other] {
    expect entries(page, "Exhaust 1") == "0.22/2.55 stand-in 2.70"
    expect spares(page) == "2.30 2.55 2.72 2.75" and page.is_checked("Spare 3, 2.72, is worn")
    expect recheck_column(page, :expected_gap) == ["0.27", "0.17"]
      and steps(page) == [
        "1. Intake 1 Out 2.50 for Exhaust 1 In 2.55 from spares",
        "2. Exhaust 1 Out stand-in 2.70 to spares In 2.50 from Intake 1",
      ]
  }
}

test "a stand-in that's removed by hand is the first thing to go back in" {
  tab = stop_after_the_first_step()
  tab.click("Remove the stand-in of Exhaust 1")
  expect entries(tab, "Exhaust 1") == "0.22/2.55 empty"
  expect spares(tab) == "2.30 2.55 2.70 2.72 2.75"
    and steps(tab) == [
      "1. Exhaust 1 Already empty In stand-in 2.70 from spares",
      "2. Intake 1 Out 2.50 for Exhaust 1 In 2.55 from spares",
      "3. Exhaust 1 Out stand-in 2.70 to spares In 2.50 from Intake 1",
    ]
}

test "a stand-in that isn't free yet, or never went in, isn't recorded" {
  (tab, step) = if each(true, false) { (open_waiting_ring(), 2) } else { (open_empty_pair(), 3) }
  tab.click("Step {step} is done")
  before = tab.stored(:unsent, "sheet")
  tab.click("Record the work")
  expect refusal(tab) == ["Step {step} is ticked, but a step that it needs isn’t."]
  expect before is not none and tab.stored(:unsent, "sheet") == before
}

test "a valve that ends with a stand-in is measured again with that, and not with its old shim" {
  tab = open_worn_intake()
  if each(false, true) { tab.click("Intake 1 is empty") }
  expect recheck_column(tab, :new_shim) == ["2.50", "No size, stand-in 2.55"]
  enter(tab, "Gap of Intake 1 afterward", "0.08")
  tab.click("Step 1 is done")
  tab.click("Record the work")
  expect refusal(tab) == ["Step 2 isn’t ticked, but its valve has been measured again."]
  record_all(tab)
  expect entries(tab, "Intake 1") == "0.08/2.55" and spares(tab) == ""
}

test "clearing the gaps halfway through a ring makes the stand-in the valve's shim" {
  tab = open_ring()
  tab.click("Step 1 is done")
  clear_gaps(tab)
  expect entries(tab, "Exhaust 1") == "/2.70" and spares(tab) == "2.30 2.55 2.72 2.75"
}

// A valve that holds a recorded stand-in.

test "a recorded stand-in is the valve's own shim, with its gap worked out" {
  tab = open_sheet(sheet_of(["0.17/2.50/2.30", "0.27/2.30/2.50"]))
  expect tab.texts(css(".valve .verdict")) == ["Too tight", "Too loose"]
  expect totals(tab) == ["2 to fix", "0 to buy", "2 moves"]
  expect steps(tab) == [
    "1. Intake 1 Out stand-in 2.30 for Exhaust 1 Leave it empty",
    "2. Exhaust 1 Out stand-in 2.50 for Intake 1 In 2.30 from Intake 1",
    "3. Intake 1 Already empty In 2.50 from Exhaust 1",
  ]
  tab.click("Step 1 is done")
  tab.click("Record the work")
  expect entries(tab, "Intake 1") == "0.17/2.50 empty" and spares(tab) == "2.30"
}

test "a valve that had no gap isn't judged by its stand-in, and keeps its warning" {
  tab = open_turning(["0/2.50", "0.27/2.80"], drawer: [sound(2000)])
  tab.click("Intake 1 is empty")
  expect steps(tab) == [
    "1. Intake 1 Already empty In stand-in 2.00 from spares",
    "2. Intake 1 Out stand-in 2.00 to spares In 2.30 new",
  ]
  tab.click("Step 1 is done")
  tab.click("Record the work")
  expect entries(tab, "Intake 1") == "0.00/2.50 stand-in 2.00"
    and verdict(tab, "Intake 1") == "No gap"
  expect notes(tab).size == 1
  expect notes(tab)[0].starts_with("No gap at Intake 1. A valve that’s held open")
  expect shopping(tab) == ["1 ×|2.30|Intake 1|2.30–2.35"]
}

test "a stand-in that leaves no gap is too tight, since nothing was measured as zero" {
  tab = open_sheet(sheet_of(["0.17/2.50/2.67", "0.27/2.80"]))
  expect verdict(tab, "Intake 1") == "Too tight" and notes(tab) == []
}

test "a stand-in that happens to be in range stays, and has no expected gap" {
  tab = open_sheet(sheet_of(["0.17/2.60", "0.22/2.55/2.50"]))
  expect advice(tab, "Exhaust 1") == "stays" and recheck_column(tab, :expected_gap) == ["", "0.17"]
  expect totals(tab).has("0 to fix")
  expect discs(tab) == ["2.60", "2.50"]
}

test "a valve with a stand-in isn't taken for a good one while its shim is missing" {
  tab = open_sheet(sheet_of(["0.17//2.30", "0.27/2.55"]))
  expect notes(tab) == ["Not planned, because an entry is missing or can’t be read: Intake 1."]
  expect advice(tab, "Intake 1") == "Shim missing"
}

test "entries that leave a stand-in no gap at all are still planned" {
  tab = open_sheet(sheet_of([each("0.17/2.50/30", "0.17/2.50/0.1"), "0.27/2.55"]))
  expect advice(tab, "Intake 1") == "2.50 to buy"
}

test "a stand-in can't be marked worn or empty, but can be removed by hand" {
  tab = open_sheet(sheet_of(["0.12/2.50/2.55", "0.27/2.80"]))
  expect tab.is_disabled("Shim of Intake 1 is worn") and tab.is_disabled("Intake 1 is empty")
  enter(tab, "Gap of Intake 1 afterward", "0.08")
  tab.click("Remove the stand-in of Intake 1")
  expect entries(tab, "Intake 1") == "0.12/2.50 empty" and spares(tab) == "2.55"

  // The gap was measured with the stand-in, so it says nothing of the shim in the entries.
  tab.click("Intake 1 is empty")
  expect tab.has_text(css(".stale-gaps"), "since you measured Intake 1 again")
}

test "a gap that was measured with a stand-in stays with it when it then comes out" {
  tab = open_sheet(sheet_of(["0.12/2.50/2.55", "0.22/2.60"]))
  enter(tab, "Gap of Intake 1 afterward", "0.08")
  record_all(tab)
  expect (entries(tab, "Intake 1"), entries(tab, "Exhaust 1")) == ("0.08/2.55 empty", "/2.55")
}

test "a stand-in is shown on paper, in both languages" {
  tab = open_sheet(sheet_of(["0.12/2.50/2.55", "0.27/2.80"]))
  tab.resize(700, 1000)
  tab.set_printing(true)
  expect recheck_column(tab, :old_shim) == ["2.80", "2.50, stand-in 2.55"]
  expect notes(tab)[0].ends_with("The valve is left with a stand-in. Don’t run the engine.")
  tab.visit("/?lang=de")
  expect recheck_column(tab, :old_shim) == ["2,80", "2,50, Platzhalter 2,55"]
  expect notes(tab)[0].ends_with("Den Motor nicht laufen lassen.")
}

test "a stand-in ends with a step, a new gap or the next service" {
  tab = open_worn_intake()
  record_all(tab)
  expect entries(tab, "Intake 1") == "0.12/2.50 stand-in 2.55" and spares(tab) == ""
  expect steps(tab) == [] and notes(tab)[0].ends_with("Don’t run the engine.")
  enter(tab, "Thicknesses to add", "2.45")
  expect steps(tab) == ["1. Intake 1 Out stand-in 2.55 to spares In 2.45 from spares"]
  record_all(tab)
  expect entries(tab, "Intake 1") == "/2.45" and spares(tab) == "2.55"
  for _ in 0..3 { tab.click("Undo") }
  enter(tab, "Gap of Intake 1 afterward", "0.08")
  tab.click("Record the work")
  expect entries(tab, "Intake 1") == "0.08/2.55" and spares(tab) == ""
  for _ in 0..2 { tab.click("Undo") }
  expect entries(tab, "Intake 1") == "0.12/2.50 stand-in 2.55"
  clear_gaps(tab)
  expect entries(tab, "Intake 1") == "/2.55" and spares(tab) == ""
}

const why_locked = "Gap and shim are from before the stand-in. To change them, remove it, and type a gap with the shim that it was measured with."

// Types over a field key by key, whether or not it takes them.
fn try_to_enter(tab: BrowserTab, field: Str, text: Str) {
  tab.press_in(field, "control+a")
  tab.press("backspace")
  for key in text.chars { tab.press("{key}") }
  tab.press("enter")
}

fn record_a_stand_in() -> BrowserTab {
  var sheet = sheet_of(["0.17/2.50", "0.27/2.80"])
  sheet.spares = [sound(2000)]
  tab = open_sheet(sheet)
  for control in [box, "Intake 1 is empty", "Step 1 is done", "Record the work"] {
    tab.click(control)
  }

  tab
}

test "a gap that's measured with a stand-in can't be typed into the grid" {
  tab = record_a_stand_in()
  if each(false, true) { tab.reload() }
  if each(false, true) { tab.click(box) }
  try_to_enter(tab, "Gap of Intake 1", "0.67")
  expect shopping(tab) == ["1 ×|2.50|Intake 1|2.47–2.52"]
  try_to_enter(tab, "Shim of Intake 1", "")
  expect entries(tab, "Intake 1") == "0.17/2.50 stand-in 2.00"
  expect tab.texts(css(".locked")) == [why_locked] and tab.is_visible(tile("Intake 1", ".locked"))
  try_to_enter(tab, "Gap of Exhaust 1", "0.28")
  try_to_enter(tab, "Shim of Exhaust 1", "2.85")
  expect entries(tab, "Exhaust 1") == "0.28/2.85"
}

test "once the stand-in is removed, its gap can be typed with its thickness" {
  tab = record_a_stand_in()
  tab.click("Remove the stand-in of Intake 1")
  enter(tab, "Gap of Intake 1", "0.67")
  enter(tab, "Shim of Intake 1", "2.00")
  expect entries(tab, "Intake 1") == "0.67/2.00 empty" and tab.count(css(".locked")) == 0
  expect steps(tab) == [
    "1. Intake 1 Already empty In stand-in 2.00 from spares",
    "2. Intake 1 Out stand-in 2.00 to spares In 2.50 new",
  ]
}

test "once the valve has its shim, both entries can be changed again" {
  tab = record_a_stand_in()
  tab.click("Step 1 is done")
  enter(tab, "Gap of Intake 1 afterward", "0.18")
  tab.click("Record the work")
  expect entries(tab, "Intake 1") == "0.18/2.50" and spares(tab) == "2.00"
  enter(tab, "Gap of Intake 1", "0.19")
  enter(tab, "Shim of Intake 1", "2.55")
  expect entries(tab, "Intake 1") == "0.19/2.55"
}

test "an entry that's half typed when the stand-in comes back is refused too" {
  tab = record_a_stand_in()
  other = open_tab("/")
  other.click("Remove the stand-in of Intake 1")
  tab.type("Gap of Intake 1", "0.67")
  other.click("Undo")
  tab.press("enter")
  expect entries(tab, "Intake 1") == "0.17/2.50 stand-in 2.00"
  expect shopping(tab) == ["1 ×|2.50|Intake 1|2.47–2.52"]
}

// If it were skipped, a row of gaps that's typed blind would slip by one valve.
test "Enter still stops at a valve with a stand-in" {
  tab = record_a_stand_in()
  tab.press_in("Gap of Exhaust 1", "enter")
  expect tab.is_focused("Gap of Intake 1")
    and tab.attribute("Gap of Intake 1", "readonly") is not none
  tab.press("enter")
  expect tab.is_focused("Gap of Exhaust 1")
}

test "the German tile says why too, and the tiles beside it stay level" {
  tab = open_sheet(sheet_of(["0.17/2.50", "0.27/2.80/2.30", "0.17/2.50", "0.27/2.80"]))
  tab.click("Deutsch")
  expect tab.has_text(
    tile("Auslass 1", ".locked"),
    "Spiel und Shim stammen von vor dem Platzhalter.",
  )
  expect tab.bounding_box("Spiel an Einlass 1").y == tab.bounding_box("Spiel an Einlass 2").y
}

test "an entry in the grid counts just if its valve holds no stand-in" (
  small: SmallJob,
  turns_camshaft: Bool,
  is_gap: Bool,
  is_blanked: Bool,
) {
  set_time_limit(5m)
  sheet =
    SmallJob { ..small, valves: small.valves.first_items(3) }.sheet(turns_camshaft: turns_camshaft)
  tab = open_sheet(sheet)
  entry = if is_gap { "gap" } else { "shim" }
  text = if is_blanked { "" } else { "0.67" }
  for place, reading in sheet.readings {
    field = css("#field-{entry}-{place.cylinder}-{place.side.name}-{place.number}")
    before = tab.value(field)
    try_to_enter(tab, field, text)
    expect tab.value(field) == if reading.stand_in is none { text } else { before }
  }
}
