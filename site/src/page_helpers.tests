// Steps and questions that the page's tests share.
import json
import test_tabs { BrowserTab, css, open_blank_tab }
import ./sheets { Sheet }

// A test can fill only `:local` before the page loads, and the page starts from what's there.
pub fn open_sheet(sheet: Sheet) -> BrowserTab {
  tab = open_blank_tab()
  tab.store(:local, "sheet", json.encode(sheet))
  tab.visit("/")
  tab
}

pub fn enter(tab: BrowserTab, field: Str, text: Str) {
  tab.type(field, text)
  tab.press("enter")
}

pub fn tile(valve: Str, part: Str) -> Text { css(".valve[aria-label='{valve}'] {part}") }

pub fn advice(tab: BrowserTab, valve: Str) -> Text { tab.texts(tile(valve, ".advice")).join("|") }

pub fn entries(tab: BrowserTab, valve: Str) -> Text {
  worn = if tab.is_checked("Shim of {valve} is worn") { " worn" } else { "" }
  empty = if tab.is_checked("{valve} is empty") { " empty" } else { "" }
  alone = if tab.is_checked("{valve}: leave alone") { " alone" } else { "" }
  stand_in = tab.texts(tile(valve, ".stand-in b")).map(text => " {text}").join("")
  "{tab.value("Gap of {valve}")}/{tab.value("Shim of {valve}")}{worn}{empty}{alone}{stand_in}"
}

pub fn steps(tab: BrowserTab) -> List<Text> { tab.texts(css(".step")) }

pub fn notes(tab: BrowserTab) -> List<Text> { tab.texts(css("#plan .note")) }

pub fn shopping(tab: BrowserTab) -> Text { tab.texts(css(".shopping td")).join("|") }

pub fn spares(tab: BrowserTab) -> Text { tab.texts(css(".spare .disc")).join(" ") }

pub fn expected_gaps(tab: BrowserTab) -> List<Text> { tab.texts(css(".recheck td:nth-child(7)")) }

pub fn record_all(tab: BrowserTab) {
  tab.click("Tick all")
  tab.click("Record the work")
}

pub fn pick(tab: BrowserTab, item: Str) {
  tab.click("Sheet")
  tab.click(item)
}

pub fn open(tab: BrowserTab, bytes: [u8]) {
  tab.add_file("engine.json", "application/json", bytes)
  tab.type(css("input[type=file]"), "engine.json")
}

pub fn clear_gaps(tab: BrowserTab) { pick(tab, "Clear the gaps, keep the shims") }
