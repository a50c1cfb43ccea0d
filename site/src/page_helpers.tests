// Steps and questions that the page's tests share.
import json
import test_tabs { BrowserTab, css, open_blank_tab, open_tab }
import ./head { Place }
import ./sheets { Sheet }

pub const box = "Camshaft is turned between valves"

// A test can fill only `:local` before the page loads, and the page starts from what's there.
pub fn open_sheet(sheet: Sheet) -> BrowserTab {
  tab = open_blank_tab()
  tab.store(:local, "sheet", json.encode(sheet))
  tab.visit("/")
  tab
}

pub fn enter(tab: BrowserTab, field: Str, text: Str) {
  tab.type(field, text)
  tab.press("enter")
}

pub fn record_all(tab: BrowserTab) {
  tab.click("Tick all")
  tab.click("Record the work")
}

pub fn pick(tab: BrowserTab, item: Str) {
  tab.click("Sheet")
  tab.click(item)
}

pub fn clear_gaps(tab: BrowserTab) { pick(tab, "Clear the gaps, keep the shims") }

pub fn choose_file(tab: BrowserTab, bytes: [u8]) {
  tab.add_file("engine.json", "application/json", bytes)
  tab.type(css("input[type=file]"), "engine.json")
}

// Saves the sheet as a file, and opens that in another browser.
pub fn open_elsewhere(tab: BrowserTab) -> BrowserTab {
  pick(tab, "Save as a file")
  other = open_tab("/", browser: "workshop")
  choose_file(other, tab.downloads()[0].body)
  other
}

// A valve's name on the English page, in a head with several on each side of a cylinder.
pub fn name_of(place: Place) -> Text {
  side = if place.side == :intake { "Intake" } else { "Exhaust" }
  "{side} {place.cylinder}{["a", "b", "c"][place.number - 1]}"
}

pub fn tile(valve: Str, part: Str) -> Text { css(".valve[aria-label='{valve}'] {part}") }

pub fn verdict(tab: BrowserTab, valve: Str) -> Text { tab.texts(tile(valve, ".verdict")).join("|") }

pub fn advice(tab: BrowserTab, valve: Str) -> Text { tab.texts(tile(valve, ".advice")).join("|") }

pub fn entries(tab: BrowserTab, valve: Str) -> Text {
  worn = if tab.is_checked("Shim of {valve} is worn") { " worn" } else { "" }
  empty = if tab.is_checked("{valve} is empty") { " empty" } else { "" }
  alone = if tab.is_checked("{valve}: leave alone") { " alone" } else { "" }
  stand_in = tab.texts(tile(valve, ".stand-in b")).map(text => " {text}").join("")
  "{tab.value("Gap of {valve}")}/{tab.value("Shim of {valve}")}{worn}{empty}{alone}{stand_in}"
}

pub fn spares(tab: BrowserTab) -> Text { tab.texts(css(".spare .disc")).join(" ") }

pub fn totals(tab: BrowserTab) -> List<Text> { tab.texts(css(".totals span")) }

pub fn notes(tab: BrowserTab) -> List<Text> { tab.texts(css("#plan .note")) }

pub fn steps(tab: BrowserTab) -> List<Text> { tab.texts(css(".step")) }

// The thickness on each valve's disc in the map.
pub fn discs(tab: BrowserTab) -> List<Text> { tab.texts(css(".map .thickness")) }

// Why recording was refused, if it was.
pub fn refusal(tab: BrowserTab) -> List<Text> { tab.texts(css(".obstacle")) }

// Each row of a table, with a bar between its cells.
fn rows(tab: BrowserTab, table: Str, columns: Size) -> List<Text> {
  tab.texts(css("{table} td")).chunks(columns).list().map(cells => cells.join("|"))
}

pub fn shopping(tab: BrowserTab) -> List<Text> { rows(tab, ".shopping", 4) }

// The columns under "Measure again", from the left.
pub type RecheckColumn =
  | valve
  | range
  | old_gap
  | old_shim
  | fits
  | new_shim
  | expected_gap
  | measured
  | verdict

pub fn recheck_rows(tab: BrowserTab) -> List<Text> { rows(tab, ".recheck", RecheckColumn.all.size) }

pub fn recheck_column(tab: BrowserTab, column: RecheckColumn) -> List<Text> {
  tab.texts(css(".recheck td:nth-child({Int(column) + 1})"))
}
