// The warning for a valve that's empty, but that the plan knows too little about.
import test_tabs { BrowserTab, css }
import ./helpers { sheet_of, sound }
import ./page_helpers { enter, notes, open_sheet, steps }

with test_tabs

const box = "Camshaft is turned between valves"

fn open_found_empty(more_valves: [Str] = []) -> BrowserTab {
  valves: List<Str> = ["/2.50", "0.22/2.55"]
  var sheet = sheet_of(valves + more_valves)
  sheet.spares = [sound(2300), sound(2500)]
  tab = open_sheet(sheet)
  tab.click(box)
  tab.click("Intake 1 is empty")
  tab
}

fn warnings(tab: BrowserTab) -> List<Text> {
  notes(tab).filter(note => note.lower_ascii().contains("t turn the camshaft"))
}

test "an empty valve with no gap gets a warning about the camshaft" {
  tab = open_found_empty()
  expect steps(tab) == ["1. Exhaust 1 Out 2.55 to spares In 2.50 from spares"]
  expect notes(tab).has("Not planned, because an entry is missing or can’t be read: Intake 1.")
  expect warnings(tab).size == 1 and warnings(tab)[0].contains("Intake 1")
}
