// The question before a sheet is replaced, and what it promises.
import test_tabs { BrowserTab, css, open_tab }
import ./helpers { sheet_of, sound }
import ./page_helpers { enter, entries, open_sheet, spares }

with test_tabs

fn open_own_sheet() -> BrowserTab {
  var sheet = sheet_of(["0.17/2.50", "0.22/2.55"])
  sheet.spares = [sound(2600)]
  tab = open_sheet(sheet)
  tab.click("Step 1 is done")
  tab
}

fn ask_for_a_new_sheet(tab: BrowserTab) {
  tab.click("Sheet")
  tab.click("Start a new sheet")
}

fn open_file(tab: BrowserTab, bytes: [u8]) {
  tab.add_file("engine.json", "application/json", bytes)
  tab.type(css("input[type=file]"), "engine.json")
}

test "the question gives Undo's limits, and can save the old sheet as a file" {
  tab = open_own_sheet()
  ask_for_a_new_sheet(tab)
  expect tab.texts(css("dialog p")) == [
    "Undo can bring it back, but not after 200 changes, once another tab changes the sheet, or once you leave the page. To keep it for good, save it as a file first.",
  ]
  tab.click(css("dialog button", text: "Save as a file"))
  expect tab.downloads().size == 1 and tab.is_visible("Replace this sheet?")
  tab.click("Replace")
  expect entries(tab, "Intake 1") == "/" and tab.is_focused("Name")
  open_file(tab, tab.downloads()[0].body)
  expect (entries(tab, "Intake 1"), entries(tab, "Exhaust 1")) == ("0.17/2.50", "0.22/2.55")
  expect spares(tab) == "2.60" and tab.is_checked("Step 1 is done")
}
