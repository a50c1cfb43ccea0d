import test_tabs { css, open_tab }
import ./helpers { sheet_of }
import ./page_helpers { advice, enter, open_sheet, spares, totals }

with test_tabs

const how_to = "Write a count like 3x2.55, and a thickness like 3.00."

test "spares are sorted in, and the plan uses them at once" {
  tab = open_tab("/")
  enter(tab, "Thicknesses to add", "2x2,70 2,25")
  expect tab.value("Thicknesses to add") == ""
  expect spares(tab) == "2.25 2.30 2.40 2.65 2.70 2.70 2.85 2.90"
  expect tab.texts(css(".spare .use")) == ["→ Exhaust 6", "→ Intake 3", "→ Intake 4"]
  expect advice(tab, "Exhaust 6") == "2.25 from spares"
}

test "a list with a slip adds nothing, and stays to be mended" {
  tab = open_tab("/")
  enter(tab, "Thicknesses to add", "2,25 270")
  expect tab.is_visible("“270” isn’t a thickness in millimeters, so nothing was added. {how_to}")
  expect tab.count(css(".spare")) == 5 and tab.value("Thicknesses to add") == "2,25 270"
  enter(tab, "Thicknesses to add", "2,25 2,70")
  expect tab.count(css(".spare")) == 7 and tab.count(css("form .problem")) == 0
}

test "a spare is used only while it's there and isn't worn" {
  tab = open_tab("/")
  expect advice(tab, "Exhaust 5") == "2.65 to buy"
  tab.click("Spare 3, 2.65, is worn")
  expect advice(tab, "Exhaust 5") == "2.65 from spares"
  tab.click("Remove spare 3, 2.65")
  expect advice(tab, "Exhaust 5") == "2.65 to buy"
  expect spares(tab) == "2.30 2.40 2.85 2.90"
}

test "a spare that's marked as worn is no longer used" {
  tab = open_tab("/")
  tab.click("Spare 2, 2.40, is worn")
  expect advice(tab, "Intake 3") == "No size 2.37–2.42" and tab.count(css(".spare .use")) == 0
}

test "the right spare is pointed out while some valves aren't in the plan" {
  tab = open_tab("/")
  enter(tab, "Shim of Intake 1", "")
  expect tab.texts(css(".spare[data-source=spares] :is(.disc, .use)")) == ["2.40", "→ Intake 3"]
}

test "a count never becomes a shim, or the count of the next one" {
  tab = open_sheet(sheet_of(["0.17/2.50", "0.32/2.95"]))
  (list, fault) = each(
    ("2,55 3 2,60 2", "“3” has no decimals and could be a count"),
    ("2,55\t3\n2,60\t2", "“3” has no decimals and could be a count"),
    ("2,55 2x; 2,60", "“2x” is a count with no thickness after it"),
    ("2x3", "“2x3” has no decimals and could be a count"),
    ("3 mm", "“3mm” has no decimals and could be a count"),
  )
  tab.paste("Thicknesses to add", list)
  pasted = tab.value("Thicknesses to add")
  tab.click("Add")
  expect spares(tab) == "" and advice(tab, "Exhaust 1") == "3.00 to buy"
  expect tab.value("Thicknesses to add") == pasted and pasted.size == list.size
  expect tab.texts(css("form .problem")) == ["{fault}, so nothing was added. {how_to}"]
}

test "the German page shows how to write a list with commas" {
  tab = open_tab("/?lang=de")
  enter(tab, "Weitere Stärken", "2,55 3")
  expect tab.texts(css("form .problem")) == [
    "„3“ hat keine Nachkommastelle und könnte eine Anzahl sein. Es wurde nichts hinzugefügt. Schreiben Sie eine Anzahl wie 3x2,55 und eine Stärke wie 3,00.",
  ]
}

test "a list with decimals is added, and the grid still takes a whole number" {
  tab = open_sheet(sheet_of(["0.17/2.50", "0.32/2.95"]))
  enter(tab, "Thicknesses to add", "3x2,55; 2 x 2,60 3,0 2.7mm")
  expect spares(tab) == "2.55 2.55 2.55 2.60 2.60 2.70 3.00" and tab.is_visible("Nothing to buy.")
  enter(tab, "Shim of Intake 1", "3")
  expect tab.value("Shim of Intake 1") == "3.00"
}

test "a count is 99 at most, and only one of many alike goes to the valve" {
  tab = open_sheet(sheet_of(["0.17/2.50", "0.22/2.55"]))
  enter(tab, "Thicknesses to add", "100x2,50")
  expect spares(tab) == ""
  enter(tab, "Thicknesses to add", "99x2,50")
  expect tab.count(css(".spare")) == 99 and tab.texts(css(".spare .use")) == ["→ Exhaust 1"]
  expect totals(tab) == ["1 to fix", "0 to buy", "1 move"]
}
