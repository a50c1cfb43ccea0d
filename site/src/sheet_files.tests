import test_tabs { css, open_tab }
import ./helpers { sheet_of }
import ./page_helpers { choose_file, enter, open_elsewhere, open_sheet, pick }

with test_tabs

test "a saved file opens in another browser, with its ticks" {
  tab = open_tab("/")
  enter(tab, "Name", "Giulia")
  tab.click("Step 1 is done")
  other = open_elsewhere(tab)
  expect tab.downloads()[0].name == "Giulia.json"
  expect other.value("Name") == "Giulia" and other.is_checked("Step 1 is done")
}

test "a file that isn't a sheet changes nothing" {
  tab = open_tab("/")
  choose_file(tab, each("", `{}`, `{"engine":"x","layout":{"cylinders":99}}`))
  expect tab.is_visible("That file isn’t a saved shim sheet, so nothing was changed.")
  expect tab.is_disabled("Undo")
}

test "a sheet with no name is saved under a plain one, and a blank sheet is replaced unasked" {
  tab = open_sheet(sheet_of(["0.17/2.50", "0.22/2.55"]))
  enter(tab, "Name", "")
  pick(tab, "Save as a file")
  expect tab.downloads().map(file => file.name) == ["valve-shims.json"]
  pick(tab, "Start a new sheet")
  tab.click("Replace")
  pick(tab, "Show the example")
  expect tab.count(css("dialog")) == 0 and tab.value("Name") == "2800 DOHC, 1972"
}
