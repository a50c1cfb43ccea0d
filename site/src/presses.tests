import random
import test_tabs { BrowserTab, css, open_tab, wait }
import ./helpers { sheet_of, sound }
import ./page_helpers { box, enter, open_sheet, steps }

with test_tabs

fn open_one_step() -> BrowserTab {
  var sheet = sheet_of(["0.17/2.50", "0.22/2.55"])
  sheet.spares = [sound(2600)]
  open_sheet(sheet)
}

fn press(tab: BrowserTab, target: Str, is_tap: Bool) {
  if is_tap { tab.tap(target) } else { tab.click(target) }
}

fn ticked(tab: BrowserTab) -> List<Text> { tab.texts(css(".step:has(:checked)")) }

test "a press ticks nothing if the entry that it ends changes the step" {
  set_time_limit(120s)
  tab = open_one_step()
  tab.type("Gap of Intake 1", "0.27")
  press(tab, each("Step 1 is done", css(".step .where"), "Tick all"), each(false, true))
  expect ticked(tab) == [] and tab.count(css(".stale")) == 0
  expect tab.value("Gap of Intake 1") == "0.27" and steps(tab).size == 2
}

test "a press ticks its step if the entry that it ends leaves the steps as they are" {
  set_time_limit(120s)
  tab = open_one_step()
  tab.type("Gap of Intake 1", "0.18")
  press(tab, each("Step 1 is done", css(".step .where"), "Tick all"), each(false, true))
  expect ticked(tab) == ["1. Exhaust 1 Out 2.55 to spares In 2.50 new"]
  tab.reload()
  expect tab.value("Gap of Intake 1") == "0.18"
}

test "a double click doesn't tick the step that its first press brought" {
  tab = open_one_step()
  tab.type("Gap of Intake 1", "0.27")
  tab.double_click(each("Step 1 is done", "Tick all"))
  expect ticked(tab) == [] and tab.count(css(".stale")) == 0 and steps(tab).size == 2
  tab.click("Step 1 is done")
  expect ticked(tab) == ["1. Intake 1 Out 2.50 for Exhaust 1 In 2.60 from spares"]
}

test "a slow click ticks its step, though the entry puts another before it" {
  var sheet = sheet_of(["0.17/2.70", "0.22/2.55"])
  sheet.spares = [sound(2800)]
  tab = open_sheet(sheet)
  tab.type("Gap of Intake 1", "0.27")
  tab.hover("Step 1 is done")
  tab.pointer_down()
  wait(2s)
  tab.pointer_up()
  expect ticked(tab) == ["2. Exhaust 1 Out 2.55 to spares In 2.50 new"]
}

test "the steps follow the entry after a press that makes no click" {
  tab = open_one_step()
  tab.type("Gap of Intake 1", "0.27")
  if each(false, true) {
    tab.right_click("Step 1 is done")
  } else {
    tab.drag("Step 1 is done", css(".shopping h3"))
  }

  expect ticked(tab) == [] and steps(tab).size == 2
}

test "a press forgets only the ticks that were pointed out before the entry that it ends" {
  tab = open_tab("/")
  for step in ["Step 1 is done", "Step 6 is done"] { tab.click(step) }
  enter(tab, "Gap of Intake 3", "0.17")
  tab.type("Gap of Intake 4", "0.28")
  tab.click("Forget those ticks")
  expect tab.has_text(css(".stale"), "since you ticked off Intake 4.")
}

// What a tick is for: the step's words, less its number and where a sound shim is to go.
fn meaning(step: Str) -> Text {
  words = step.cut_text(". ").1 else panic("{step} has no number")
  (out, put_in) = words.replace(" Leave it empty", " In nothing").cut_text(" In ")
  "{out.cut_text(" for ").0.replace(" to spares", "")}, in {put_in else panic("{step}")}"
}

// Each run needs Chromium, so a few long ones take the place of many short ones.
test "a press ticks what was pressed and is still in the plan, and nothing else" {
  set_time_limit(5m)
  tab = open_tab("/")
  if each(false, true) { tab.click(box) }
  var rng = random.new(each(1, 2, 3))
  for _ in 0..20 {
    seen = steps(tab).map(it => meaning(it))
    before = ticked(tab).map(it => meaning(it))
    is_all = before.size < seen.size and rng.below(4) == 0
    at = rng.below(seen.size)
    field = "Gap of {["Intake", "Exhaust"][rng.below(2)]} {rng.below(6) + 1}"
    gap = "0.{12 + 5 * rng.below(6)}"
    tab.type(field, gap)
    press(tab, if is_all { "Tick all" } else { "Step {at + 1} is done" }, rng.below(2) == 0)

    now = steps(tab).map(it => meaning(it))
    is_stale = before.any(it => not now.has(it))
    wanted = if is_all {
      now.filter(it => before.has(it) or now.sorted() == seen.sorted())
    } else {
      now.filter(it => before.has(it) != (it == seen[at]))
    }

    expect ticked(tab).map(it => meaning(it)) == wanted and tab.value(field) == gap
    expect tab.count(css(".stale")) == Int(is_stale)
    if is_stale { tab.click("Forget those ticks") }
  }
}

test "a press that the page can't scroll along with ticks no other step" {
  set_time_limit(120s)
  tab = open_tab("/")
  tab.resize(1280, 4000)
  tab.type(each("Gap of Intake 1", "Gap of Exhaust 6"), each("", "0.27"))
  pressed = meaning(steps(tab)[5])
  if each(false, true) {
    tab.finger_down("Step 6 is done", 9.0, 9.0)
    tab.finger_up()
  } else {
    tab.hover("Step 6 is done")
    tab.pointer_down()
    tab.pointer_up()
  }

  expect not tab.is_disabled("Undo")
  expect ticked(tab).all(it => meaning(it) == pressed) and tab.count(css(".stale")) == 0
}

test "a click that leaves the example's new name isn't lost" {
  tab = open_tab("/")
  tab.resize(1280, 900)
  tab.type("Name", "Giulia")
  tab.hover("Shim of Exhaust 3 is worn")
  tab.pointer_down()
  wait(100ms)
  tab.pointer_up()
  expect tab.is_checked("Shim of Exhaust 3 is worn") and tab.count(css(".welcome")) == 0
}

test "a click on the plan isn't lost when the field that it leaves adds or removes a note" {
  set_time_limit(120s)
  tab = open_tab("/")
  tab.click("Exhaust 3: leave alone")

  // The first entry can't be read, so it takes the exhausts out of the plan. The next two each
  // remove a note, and the last adds one.
  (field, text, keeps_the_steps) = each(
    ("Exhaust: smallest gap", "0.2o", false),
    ("Gap of Exhaust 3", "0.27", true),
    ("Gap of Exhaust 6", "0.27", true),
    ("Gap of Intake 1", "", true),
  )
  tab.type(field, text)
  tab.hover("Tick all")
  before = tab.bounding_box("Tick all").y
  tab.click("Tick all")
  expect tab.is_checked("Step 1 is done") == keeps_the_steps
  expect (tab.bounding_box("Tick all").y - before).abs() < 1.0
}

// A field is left as the pointer's button goes down, so whatever moves then dodges the click.
test "leaving a field doesn't move the entries, at any width and in either language" {
  set_time_limit(3m)
  tab = open_tab(each("/?lang=en", "/?lang=de"))
  tab.resize(each(360, 600, 768, 1024, 1280), 6000)
  entries = [
    ("#field-gap-1-intake-1", ""),
    ("#field-shim-2-exhaust-1", "x"),
    ("#field-gap-6-exhaust-1", "0.27"),
    (".side + .side .range input:last-child", "0.1"),
    (".side + .side .range input:last-child", ""),
    (".series label:first-child input", ""),
    ("#engine-name", "Giulia"),
    ("#engine-name", "2800 DOHC, 1972"),
  ]
  for (field, text) in entries {
    tab.type(css(field), text)
    before = tab.bounding_boxes(css(".engine, .valve, .spares")).map(it => it.y)
    tab.press("tab")
    expect tab.bounding_boxes(css(".engine, .valve, .spares")).map(it => it.y) == before
  }
}
