// Steps and questions that the page's tests share.
import test_tabs { BrowserTab, css }

pub fn enter(tab: BrowserTab, field: Str, text: Str) {
  tab.type(field, text)
  tab.press("enter")
}

pub fn tile(valve: Str, part: Str) -> Text { css(".valve[aria-label='{valve}'] {part}") }

pub fn advice(tab: BrowserTab, valve: Str) -> Text { tab.texts(tile(valve, ".advice")).join("|") }
