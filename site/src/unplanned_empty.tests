// The warning for a valve that's empty, but that the plan knows too little about.
import test_tabs { BrowserTab, css }
import ./helpers { SmallJob, sheet_of, sound }
import ./page_helpers { box, enter, name_of, notes, open_sheet, steps, totals }

with test_tabs

const intake_warning =
  "Empty and not planned: Intake 1. Don’t turn the camshaft until it has a shim."

fn open_found_empty(more_valves: [Str] = []) -> BrowserTab {
  valves: List<Str> = ["/2.50", "0.22/2.55"]
  var sheet = sheet_of(valves + more_valves)
  sheet.spares = [sound(2300), sound(2500)]
  tab = open_sheet(sheet)
  tab.click(box)
  tab.click("Intake 1 is empty")
  tab
}

fn warnings(tab: BrowserTab) -> List<Text> {
  notes(tab).filter(note => note.lower_ascii().contains("t turn the camshaft"))
}

test "an empty valve with no gap gets a warning about the camshaft" {
  tab = open_found_empty()
  expect steps(tab) == ["1. Exhaust 1 Out 2.55 to spares In 2.50 from spares"]
  expect notes(tab).has("Not planned, because an entry is missing or can’t be read: Intake 1.")
  expect warnings(tab) == [intake_warning]
  tab.set_printing(true)
  expect tab.is_visible(intake_warning)
}

test "the warning needs the box but no plan, and goes once the valve is planned" {
  tab = open_found_empty()
  list = tab.texts(css(".shopping"))
  tab.click(box)
  expect warnings(tab) == [] and tab.texts(css(".shopping")) == list
  tab.click(box)
  enter(tab, "Gap of Exhaust 1", "")
  expect warnings(tab) == [intake_warning] and steps(tab) == []
  enter(tab, "Gap of Exhaust 1", "0.22")
  enter(tab, "Gap of Intake 1", "0.17")
  expect not tab.has_text(css("#plan"), "Empty and not planned")
  expect totals(tab) == ["2 to fix", "1 to buy", "2 moves"]
}

test "one note names all such valves of the head, in both languages" {
  tab = open_found_empty(more_valves: ["0.17/2.5o", "0.27/2.80"])
  tab.click("Intake 2 is empty")
  expect warnings(tab) == [
    "Empty and not planned: Intake 1 and Intake 2. Don’t turn the camshaft until each has a shim.",
  ]
  tab.type("Cylinders", "1")
  expect warnings(tab) == [intake_warning]
  tab.click("Deutsch")
  expect notes(tab)[0]
    == "Leer und nicht geplant: Einlass 1. Die Nockenwelle erst drehen, wenn der Stößel einen Shim hat."
}

type Slip = no_gap | bad_gap | no_shim | bad_shim | no_range | not_in_the_head

test "the camshaft is never turned on an empty valve unwarned, whatever entries are missing" (
  small: SmallJob,
  slips: List<(Slip, u8)>,
) {
  set_time_limit(5m)
  var sheet = small.sheet(turns_camshaft: true)
  places = sheet.layout.places()
  for (slip, at) in slips.first_items(3) {
    place = places[Int(at) % places.size]
    var reading = sheet.reading(place).emptied()
    match slip {
      :no_gap => reading.gap = ""
      :bad_gap => reading.gap = "17"
      :no_shim => reading.shim = ""
      :bad_shim => reading.shim = "2.5o"
      :no_range => sheet.limits(place.side).max = ""
      :not_in_the_head => sheet.layout.cylinders = 1
    }

    sheet.readings[place] = reading
  }

  tab = open_sheet(sheet)
  all_steps = steps(tab)
  turned_at = all_steps.find_where(step => not step.contains("Already empty")) else all_steps.size
  warned = warnings(tab).join(" ")
  for place in places {
    name = name_of(place)
    if sheet.layout.has(place) and sheet.reading(place).is_empty {
      expect warned.contains(name) or all_steps[..turned_at].any(it => it.contains(". {name} "))
    } else if sheet.valve(place) is none or not sheet.layout.has(place) {
      expect not warned.contains(name)
    }
  }
}
