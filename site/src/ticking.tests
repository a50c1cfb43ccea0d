// A press on the swap order that also ends an entry, which can change the steps.
import test_tabs { BrowserTab, css }
import ./helpers { sheet_of, sound }
import ./page_helpers { open_sheet, steps }

with test_tabs

fn open_one_step() -> BrowserTab {
  var sheet = sheet_of(["0.17/2.50", "0.22/2.55"])
  sheet.spares = [sound(2600)]
  open_sheet(sheet)
}

fn press(tab: BrowserTab, target: Str, is_tap: Bool) {
  if is_tap { tab.tap(target) } else { tab.click(target) }
}

fn ticked(tab: BrowserTab) -> List<Text> { tab.texts(css(".step:has(:checked)")) }

test "a press ticks nothing if the entry that it ends changes the step" {
  set_time_limit(120s)
  tab = open_one_step()
  tab.type("Gap of Intake 1", "0.27")
  press(tab, each("Step 1 is done", css(".step .where"), "Tick all"), each(false, true))
  expect ticked(tab) == [] and tab.count(css(".stale")) == 0
  expect tab.value("Gap of Intake 1") == "0.27" and steps(tab).size == 2
}

test "a press ticks its step if the entry that it ends leaves the steps as they are" {
  set_time_limit(120s)
  tab = open_one_step()
  tab.type("Gap of Intake 1", "0.18")
  press(tab, each("Step 1 is done", css(".step .where"), "Tick all"), each(false, true))
  expect ticked(tab) == ["1. Exhaust 1 Out 2.55 to spares In 2.50 new"]
  tab.reload()
  expect tab.value("Gap of Intake 1") == "0.18"
}
