import json
import test_tabs { BrowserTab, css, open_tab }
import ./helpers { sheet_of, sound }
import ./page_helpers { choose_file, enter, entries, open_sheet, pick, spares }

with test_tabs

fn open_own_sheet() -> BrowserTab {
  var sheet = sheet_of(["0.17/2.50", "0.22/2.55"])
  sheet.spares = [sound(2600)]
  tab = open_sheet(sheet)
  tab.click("Step 1 is done")
  tab
}

test "a sheet with the person's own work isn't replaced unasked" {
  tab = open_tab("/")
  enter(tab, "Name", "Giulia")
  pick(tab, "Start a new sheet")
  tab.click("Cancel")
  expect tab.value("Name") == "Giulia"
  pick(tab, "Show the example")
  tab.click("Replace")
  expect tab.value("Name") == "2800 DOHC, 1972"
  tab.click("Undo")
  expect tab.value("Name") == "Giulia"
}

test "opening a file asks before it replaces the person's own work" {
  tab = open_tab("/")
  enter(tab, "Name", "Giulia")
  choose_file(tab, json.encode(Sheet.blank()))
  expect tab.is_visible("Replace this sheet?")
  tab.click("Cancel")
  expect tab.value("Name") == "Giulia"
}

test "the question gives Undo's limits, and can save the old sheet as a file" {
  tab = open_own_sheet()
  item = each("Start a new sheet", "Show the example", "Open a file")
  if item == "Open a file" { choose_file(tab, json.encode(Sheet.blank())) } else { pick(tab, item) }
  expect tab.is_focused("Cancel")
  expect tab.texts(css("dialog p")) == [
    "Undo can bring it back, but not after 200 changes, once another tab changes the sheet, or once you leave the page. To keep it for good, save it as a file first.",
  ]
  tab.click(css("dialog button", text: "Save as a file"))
  expect tab.downloads().size == 1 and tab.is_visible("Replace this sheet?")
  tab.click("Replace")
  expect tab.value("Name") != "Giulia" and tab.is_focused("Name")
  choose_file(tab, tab.downloads()[0].body)
  expect (entries(tab, "Intake 1"), entries(tab, "Exhaust 1")) == ("0.17/2.50", "0.22/2.55")
  expect spares(tab) == "2.60" and tab.is_checked("Step 1 is done")
}

test "Escape and the browser's Back button cancel the question" {
  tab = open_own_sheet()
  tab.click(css(".totals"))
  pick(tab, "Start a new sheet")
  if each(false, true) { tab.back() } else { tab.press("escape") }
  expect tab.count(css("dialog")) == 0 and tab.value("Name") == "Giulia"
}

test "the German question gives the same limits, and has the button" {
  tab = open_own_sheet()
  for control in ["Deutsch", "Blatt", "Beispiel zeigen"] { tab.click(control) }
  expect tab.has_text(
    css("dialog p"),
    "nicht mehr nach 200 Änderungen, sobald ein anderer Tab das Blatt ändert oder sobald Sie die Seite verlassen.",
  )
  expect tab.texts(css("dialog button")) == ["Als Datei speichern", "Abbrechen", "Ersetzen"]
}

type Event = entry | look_away | open_another_tab | entry_in_another_tab | reload

fn does_undo_bring_it_back(tab: BrowserTab) -> Bool {
  while not tab.is_disabled("Undo") and tab.value("Name") != "Giulia" { tab.click("Undo") }
  tab.value("Name") == "Giulia" and tab.is_checked("Step 1 is done")
}

test "Undo brings a replaced sheet back, unless something happened that the question named" {
  set_time_limit(5m)
  tab = open_own_sheet()
  pick(tab, "Start a new sheet")
  promise = tab.texts(css("dialog p")).join(" ")
  tab.click("Replace")
  var is_promised = true
  for at, event in [each(Event.all), each(Event.all)] {
    match event {
      :entry => enter(tab, "Name", "Mine {at}")
      :look_away => {
        tab.hide()
        tab.show()
      }
      :open_another_tab => open_tab("/").close()
      :entry_in_another_tab => {
        enter(open_tab("/"), "Name", "Other {at}")
        if promise.contains("another tab changes the sheet") { is_promised = false }
      }
      :reload => {
        tab.reload()
        if promise.contains("you leave the page") { is_promised = false }
      }
    }
  }

  expect does_undo_bring_it_back(tab) == is_promised
}

test "Undo reaches a replaced sheet until the number of changes that the question gives" {
  set_time_limit(5m)
  tab = open_own_sheet()
  pick(tab, "Start a new sheet")
  words = tab.texts(css("dialog p")).join(" ").words().list()
  limit = words.filter_map(word => word.to_int()).first()
  tab.click("Replace")
  changes = each(199, 200)
  for _ in 0..changes { tab.click("Two banks") }
  expect does_undo_bring_it_back(tab) == (changes < (limit else Int.max_value()))
}
