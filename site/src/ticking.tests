// A press on the swap order that also ends an entry, which can change the steps.
import test_tabs { BrowserTab, css, open_tab }
import ./helpers { Notch, sheet_of, sound }
import ./page_helpers { open_sheet, steps }

with test_tabs

fn open_one_step() -> BrowserTab {
  var sheet = sheet_of(["0.17/2.50", "0.22/2.55"])
  sheet.spares = [sound(2600)]
  open_sheet(sheet)
}

fn press(tab: BrowserTab, target: Str, is_tap: Bool) {
  if is_tap { tab.tap(target) } else { tab.click(target) }
}

fn ticked(tab: BrowserTab) -> List<Text> { tab.texts(css(".step:has(:checked)")) }

test "a press ticks nothing if the entry that it ends changes the step" {
  set_time_limit(120s)
  tab = open_one_step()
  tab.type("Gap of Intake 1", "0.27")
  press(tab, each("Step 1 is done", css(".step .where"), "Tick all"), each(false, true))
  expect ticked(tab) == [] and tab.count(css(".stale")) == 0
  expect tab.value("Gap of Intake 1") == "0.27" and steps(tab).size == 2
}

test "a press ticks its step if the entry that it ends leaves the steps as they are" {
  set_time_limit(120s)
  tab = open_one_step()
  tab.type("Gap of Intake 1", "0.18")
  press(tab, each("Step 1 is done", css(".step .where"), "Tick all"), each(false, true))
  expect ticked(tab) == ["1. Exhaust 1 Out 2.55 to spares In 2.50 new"]
  tab.reload()
  expect tab.value("Gap of Intake 1") == "0.18"
}

// What a tick is for: the step's words, less its number and where a sound shim is to go.
fn meaning(step: Str) -> Text {
  words = step.cut_text(". ").1 else panic("{step} has no number")
  (out, put_in) = words.replace(" Leave it empty", " In nothing").cut_text(" In ")
  "{out.cut_text(" for ").0.replace(" to spares", "")}, in {put_in else panic("{step}")}"
}

type Cylinder = Int where 1 <= it <= 6
data Entry { cylinder: Cylinder, is_intake: Bool, gap: Notch }
data Press { ends: Entry, step: u8?, is_tap: Bool }

test "a press ticks what was pressed and is still in the plan, and nothing else" (
  turns_camshaft: Bool,
  presses: (Press, Press),
) {
  set_time_limit(10m)
  tab = open_tab("/")
  if turns_camshaft { tab.click("Camshaft is turned between valves") }
  var ticks = List<Text>()
  for Press { ends, step, is_tap } in [presses.0, presses.1] {
    if tab.is_disabled("Tick all") { break }
    seen = steps(tab).map(it => meaning(it))
    at = step.map(it => Int(it) % seen.size)
    side = if ends.is_intake { "Intake" } else { "Exhaust" }
    tab.type("Gap of {side} {ends.cylinder}", "0.{12 + 5 * ends.gap}")
    press(tab, at.map(it => "Step {it + 1} is done") else "Tick all", is_tap)

    now = steps(tab).map(it => meaning(it))
    if at is some(index) {
      if now.has(seen[index]) {
        if ticks.has(seen[index]) {
          ticks.retain(it => it != seen[index])
        } else {
          ticks.push(seen[index])
        }
      }
    } else if now.sorted() == seen.sorted() {
      ticks.extend(seen)
    }

    expect ticked(tab).map(it => meaning(it)) == now.filter(it => ticks.has(it))
    expect tab.count(css(".stale")) == Int(ticks.any(it => not now.has(it)))
    expect tab.value("Gap of {side} {ends.cylinder}") == "0.{12 + 5 * ends.gap}"
  }
}
