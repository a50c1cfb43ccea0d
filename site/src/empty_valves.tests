// The page, with valves whose shim is out, whether or not they can be planned.
import test_tabs { BrowserTab, css, open_tab }
import ./helpers { SmallJob, sheet_of, sound }
import ./page_helpers {
  advice, box, clear_gaps, discs, enter, entries, name_of, notes, open_elsewhere, open_sheet,
  recheck_column, record_all, refusal, shopping, spares, steps, totals,
}
import ./sheets { Sheet }

with test_tabs

// Exhaust 1 has been given the shim of Intake 1, which has no size.
fn record_an_empty_intake() -> BrowserTab {
  tab = open_sheet(sheet_of(["0.12/2.50", "0.22/2.55"]))
  record_all(tab)
  tab
}

test "a valve that's marked empty by hand gets a shim, and its old one is given to nobody" {
  tab = open_sheet(sheet_of(["0.17/2.50", "0.22/2.55"]))
  tab.click("Intake 1 is empty")
  expect totals(tab) == ["2 to fix", "2 to buy", "2 moves"]
  expect shopping(tab) == ["2 ×|2.50|Intake 1, Exhaust 1|2.47–2.52"]
  expect steps(tab)
    == ["1. Intake 1 Already empty In 2.50 new", "2. Exhaust 1 Out 2.55 to spares In 2.50 new"]
  record_all(tab)
  expect spares(tab) == "2.55" and not tab.is_checked("Intake 1 is empty")
}

test "the mark can be cleared by hand, and isn't the one for a worn shim" {
  tab = open_tab("/")
  tab.click("Intake 1 is empty")
  expect advice(tab, "Intake 1") != "stays" and not tab.is_checked("Shim of Intake 1 is worn")
  tab.click("Intake 1 is empty")
  expect advice(tab, "Intake 1") == "stays"
}

test "an empty valve that gets no size has no step and no field, even if its shim was worn" {
  tab = open_tab("/")
  if each(true, false) { tab.click("Shim of Exhaust 6 is worn") }
  tab.click("Exhaust 6 is empty")
  expect tab.has_text(css("#plan .note"), "The valve is empty. Don’t turn the camshaft")
  expect steps(tab).size == 8 and not tab.is_visible("Gap of Exhaust 6 afterward")
  enter(tab, "Gap of Exhaust 5 afterward", "0,27")
  expect tab.is_focused("Gap of Intake 1 afterward")
}

test "an empty valve isn't taken for a good one while an entry is missing" {
  tab = open_sheet(sheet_of([each("0.17/", "/2.50"), "0.27/2.55"]))
  tab.click("Intake 1 is empty")
  expect notes(tab) == ["Not planned, because an entry is missing or can’t be read: Intake 1."]
  expect totals(tab).has("1 to fix")
  expect advice(tab, "Intake 1").ends_with("missing")
  expect discs(tab) == ["empty", "2.55"]
  expect tab.count(css(".recheck input")) == 1
}

test "the printout shows which valves are empty, in both languages" {
  tab = open_sheet(sheet_of(["0.12/2.50", "0.27/2.55", "0.17/2.60", "0.27/"]))
  for valve in ["Intake 1", "Intake 2", "Exhaust 2"] { tab.click("{valve} is empty") }
  tab.resize(700, 1000)
  tab.set_printing(true)
  expect recheck_column(tab, :old_shim) == ["2.55", "empty", "2.50 empty", "2.60 empty"]
  tab.visit("/?lang=de")
  expect recheck_column(tab, :old_shim) == ["2,55", "leer", "2,50 leer", "2,60 leer"]
  expect tab.has_text(css("#plan"), "Der Stößel ist leer.")
  tab.set_printing(false)
  expect tab.is_checked("Einlass 1 ist leer") and not tab.is_checked("Auslass 1 ist leer")
}

test "work that leaves a valve empty is recorded, and is the same after a reload or in a file" {
  tab = record_an_empty_intake()
  expect refusal(tab) == []
  other = open_elsewhere(tab)
  if each(false, true) { tab.reload() }

  for page in [tab, other] {
    expect (entries(page, "Intake 1"), entries(page, "Exhaust 1")) == ("0.12/2.50 empty", "/2.50")
    expect spares(page) == "2.55" and steps(page).size == 0
    expect notes(page)[0]
      == "No size for Intake 1, which needs 2.42–2.47 mm. Nothing on hand or for sale fits. If you find a shim that does, add it to the spares. The valve is empty. Don’t turn the camshaft until it has a shim."
  }
}

test "the gaps can't be cleared until the empty valve has a shim" {
  tab = record_an_empty_intake()
  clear_gaps(tab)
  expect tab.has_text(css("body"), "No gaps were cleared. Intake 1 would be empty")
  expect entries(tab, "Intake 1") == "0.12/2.50 empty"
  enter(tab, "Thicknesses to add", "2.45")
  tab.click("Step 1 is done")
  clear_gaps(tab)
  expect entries(tab, "Intake 1") == "/2.45"
}

test "a gap that was measured again before the shim came out stays with that shim" {
  tab = open_sheet(sheet_of(["0.12/2.50", "0.22/2.55"]))
  enter(tab, "Gap of Intake 1 afterward", "0.11")
  record_all(tab)
  expect entries(tab, "Intake 1") == "0.11/2.50 empty"
}

test "a shim that's found later goes into the empty valve, and clears its mark" {
  tab = record_an_empty_intake()
  enter(tab, "Thicknesses to add", "2.45")
  expect steps(tab) == ["1. Intake 1 Already empty In 2.45 from spares"]
  expect recheck_column(tab, :expected_gap) == ["", "0.17"]
  tab.click("Step 1 is done")
  tab.click("Record the work")
  expect entries(tab, "Intake 1") == "/2.45" and spares(tab) == "2.55"
}

test "half a ring is recorded, and the next plan finishes it" {
  tab = open_sheet(sheet_of(["0.12/2.50", "0.22/2.55", "0.20/2.50", "0.27/2.80"]))
  expect discs(tab) == ["?", "2.50", "2.55", "2.80"]
  tab.click("Step 1 is done")
  tab.click("Record the work")
  expect entries(tab, "Exhaust 1") == "0.22/2.55 empty"
  expect spares(tab) == "2.55"
  expect totals(tab) == ["2 to fix", "0 to buy", "2 moves", "1 with no size"]
  record_all(tab)
  expect ["Intake 1", "Exhaust 1", "Intake 2", "Exhaust 2"].map(valve => entries(tab, valve))
    == ["0.12/2.50", "/2.50", "/2.55", "0.27/2.80"]
  expect tab.count(css(".spare")) == 0
}

test "a valve whose worn shim was discarded is marked empty, and no longer worn" {
  tab = open_tab("/")
  tab.click("Shim of Exhaust 6 is worn")
  tab.click("Step 9 is done")
  tab.click("Record the work")
  expect entries(tab, "Exhaust 6") == "0.17/2.35 empty" and tab.count(css(".spare")) == 5
}

const intake_warning =
  "Empty and not planned: Intake 1. Don’t turn the camshaft until it has a shim."

test "a valve that's marked both worn and empty counts as empty, and a shim clears both marks" {
  tab = open_sheet(Sheet { ..sheet_of(["0.17/2.50", "0.27/2.80"]), spares: [sound(2500)] })
  for mark in ["Shim of Intake 1 is worn", "Intake 1 is empty"] { tab.click(mark) }
  expect steps(tab) == ["1. Intake 1 Already empty In 2.50 from spares"]
  expect recheck_column(tab, :old_shim) == ["2.80", "2.50 empty"]
  record_all(tab)
  expect entries(tab, "Intake 1") == "/2.50" and spares(tab) == ""
}

// With the box on, Intake 1 is found empty, so it has no gap and can't be planned.
fn open_found_empty(more_valves: [Str] = []) -> BrowserTab {
  valves: List<Str> = ["/2.50", "0.22/2.55"]
  var sheet = sheet_of(valves + more_valves)
  sheet.spares = [sound(2300), sound(2500)]
  tab = open_sheet(sheet)
  tab.click(box)
  tab.click("Intake 1 is empty")
  tab
}

fn camshaft_warnings(tab: BrowserTab) -> List<Text> {
  notes(tab).filter(note => note.lower_ascii().contains("t turn the camshaft"))
}

test "an empty valve with no gap gets a warning about the camshaft" {
  tab = open_found_empty()
  expect steps(tab) == ["1. Exhaust 1 Out 2.55 to spares In 2.50 from spares"]
  expect notes(tab).has("Not planned, because an entry is missing or can’t be read: Intake 1.")
  expect camshaft_warnings(tab) == [intake_warning]
  tab.set_printing(true)
  expect tab.is_visible(intake_warning)
}

test "the warning needs the box but no plan, and goes once the valve is planned" {
  tab = open_found_empty()
  list = tab.texts(css(".shopping"))
  tab.click(box)
  expect camshaft_warnings(tab) == [] and tab.texts(css(".shopping")) == list
  tab.click(box)
  enter(tab, "Gap of Exhaust 1", "")
  expect camshaft_warnings(tab) == [intake_warning] and steps(tab) == []
  enter(tab, "Gap of Exhaust 1", "0.22")
  enter(tab, "Gap of Intake 1", "0.17")
  expect not tab.has_text(css("#plan"), "Empty and not planned")
  expect totals(tab) == ["2 to fix", "1 to buy", "2 moves"]
}

test "one note names all such valves of the head, in both languages" {
  tab = open_found_empty(more_valves: ["0.17/2.5o", "0.27/2.80"])
  tab.click("Intake 2 is empty")
  expect camshaft_warnings(tab) == [
    "Empty and not planned: Intake 1 and Intake 2. Don’t turn the camshaft until each has a shim.",
  ]
  tab.type("Cylinders", "1")
  expect camshaft_warnings(tab) == [intake_warning]
  tab.click("Deutsch")
  expect notes(tab)[0]
    == "Leer und nicht geplant: Einlass 1. Die Nockenwelle erst drehen, wenn der Stößel einen Shim hat."
}

type Slip = no_gap | bad_gap | no_shim | bad_shim | no_range | not_in_the_head

test "the camshaft is never turned on an empty valve unwarned, whatever entries are missing" (
  small: SmallJob,
  slips: List<(Slip, u8)>,
) {
  set_time_limit(5m)
  var sheet = small.sheet(turns_camshaft: true)
  places = sheet.layout.places()
  for (slip, at) in slips.first_items(3) {
    place = places[Int(at) % places.size]
    var reading = sheet.reading(place).emptied()
    match slip {
      :no_gap => reading.gap = ""
      :bad_gap => reading.gap = "17"
      :no_shim => reading.shim = ""
      :bad_shim => reading.shim = "2.5o"
      :no_range => sheet.limits(place.side).max = ""
      :not_in_the_head => sheet.layout.cylinders = 1
    }

    sheet.readings[place] = reading
  }

  tab = open_sheet(sheet)
  all_steps = steps(tab)
  turned_at = all_steps.find_where(step => not step.contains("Already empty")) else all_steps.size
  warned = camshaft_warnings(tab).join(" ")
  for place in places {
    name = name_of(place)
    if sheet.layout.has(place) and sheet.reading(place).is_empty {
      expect warned.contains(name) or all_steps[..turned_at].any(it => it.contains(". {name} "))
    } else if sheet.valve(place) is none or not sheet.layout.has(place) {
      expect not warned.contains(name)
    }
  }
}
