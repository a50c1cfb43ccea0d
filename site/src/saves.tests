import test_tabs { BrowserTab, css, open_blank_tab, open_tab }
import ./head { Place }
import ./helpers { sheet_of }
import ./instructions { Route }
import ./page_helpers { box, choose_file, enter, spares }

fn open_older(save: Str, is_file: Bool) -> BrowserTab {
  tab = open_blank_tab()
  if not is_file { tab.store(:local, "sheet", save) }
  tab.visit("/")
  if is_file { choose_file(tab, save) }
  tab
}

// The first version saved this. The intake's step is ticked, and so is one of an earlier plan.
const early_save = """
  \{"engine":"Giulia","layout":\{"cylinders":1},"intake":\{"min":"0.15","max":"0.2"},
  "readings":[[\{"cylinder":1,"side":"intake","number":1},\{"gap":"0.27","shim":"2.6"}]],
  "ticked":[
  \{"place":\{"cylinder":1,"side":"intake","number":1},"taken_out":2600,"put_in":2700},
  \{"place":\{"cylinder":1,"side":"exhaust","number":1},"taken_out":2500,"put_in":null}]}
  """

test "ticks that were saved with no route stay on their steps" with test_tabs {
  tab = open_older(early_save, each(true, false))
  expect tab.is_checked("Step 1 is done") and not tab.is_checked("Intake 1 is empty")
  expect tab.has_text(css(".stale"), "since you ticked off Exhaust 1.")

  // From then on the tick has its route, so it doesn't pass to a step that takes a spare.
  tab.type("Thicknesses to add", "2,7")
  tab.click("Add")
  tab.reload()
  expect not tab.is_checked("Step 1 is done")
}

// The second version saved this. The exhaust's step is ticked, and the intake was measured again.
const later_save = """
  \{"engine":"Giulia","layout":\{"cylinders":1},
  "intake":\{"min":"0.15","max":"0.2"},"exhaust":\{"min":"0.25","max":"0.3"},
  "readings":[
  [\{"cylinder":1,"side":"intake","number":1},\{"gap":"0.17","shim":"2.5","is_worn":false}],
  [\{"cylinder":1,"side":"exhaust","number":1},\{"gap":"0.22","shim":"2.95","is_worn":false}]],
  "ticked":[\{"place":\{"cylinder":1,"side":"exhaust","number":1},"taken_out":2950,"put_in":2900,
  "route":\{"source":"shop","discards":false}}],
  "rechecks":[[\{"cylinder":1,"side":"intake","number":1},\{"new_shim":null,"gap":"0.18"}]]}
  """

test "an older sheet's new gap counts as measured with the entries as saved" with test_tabs {
  tab = open_older(later_save, each(true, false))
  expect tab.value("Gap of Intake 1 afterward") == "0.18" and tab.is_checked("Step 1 is done")
  expect not tab.is_checked(box)
  expect not tab.is_checked("Intake 1: leave alone")
    and not tab.is_checked("Exhaust 1: leave alone")
  enter(tab, "Shim of Intake 1", "2.6")
  tab.reload()
  expect tab.has_text(css(".stale-gaps"), "since you measured Intake 1 again")
  enter(tab, "Shim of Intake 1", "2.50")
  tab.click("Record the work")
  expect (tab.value("Gap of Intake 1"), tab.value("Shim of Intake 1")) == ("0.18", "2.50")
}

test "a sheet that an earlier version kept in the browser is carried on from, in every tab"
    with test_tabs {
  (first, second) = (open_older(later_save, false), open_tab("/"))
  expect first.stored(:unsent, "sheet") is none
  enter(first, "Name", "Giulietta")
  enter(second, "Thicknesses to add", "3.5")
  first.reload()
  expect first.value("Name") == "Giulietta" and first.is_checked("Step 1 is done")
  expect spares(first) == "3.50"
}

test "Undo goes back to the earlier version's sheet" with test_tabs {
  tab = open_older(later_save, false)
  tab.click("Step 1 is done")
  tab.click("Undo")
  tab.reload()
  expect tab.value("Name") == "Giulia" and tab.is_checked("Step 1 is done")
}

test "a damaged save doesn't bring back the earlier version's sheet" with test_tabs {
  tab = open_older(later_save, false)
  tab.store(:unsent, "sheet", "damaged")
  tab.reload()
  expect tab.value("Name") == "2800 DOHC, 1972"
  enter(tab, "Gap of Intake 1", "0.19")
  expect tab.value("Name") == "2800 DOHC, 1972" and tab.value("Gap of Intake 1") == "0.19"
}

test "an older tick whose step the new ranking drops is pointed out, and not lost" with test_tabs {
  place = Place { cylinder: 1, side: :intake, number: 1 }
  route = Route { source: none, discards: false }
  var sheet = sheet_of(["0.12/2.50", "0.22/2.55", "0.20/2.50", "0.27/2.80"])
  sheet.ticked = [Change { place, taken_out: 2500, put_in: none, route }]
  tab = open_older(json.encode(sheet), false)
  expect tab.has_text(css(".stale"), "since you ticked off Intake 1.")
}

test "a save in which a valve with a stand-in is worn or empty is refused" {
  save = json.encode(sheet_of(["0.12/2.50/2.55", "0.27/2.80"]))
  mark = each("is_worn", "is_empty")
  expect read_sheet(save) is not none
  expect read_sheet(save.replace("\"{mark}\":false", "\"{mark}\":true")) is none
}

test "a save in which a valve that's left alone is worn, empty or has a stand-in is refused" {
  var sheet = sheet_of(["0.12/2.50", "0.27/2.80"])
  other = each(Reading { is_worn: true }, Reading { is_empty: true }, Reading { stand_in: 2550 })
  sheet.readings[Place { cylinder: 1, side: :intake, number: 1 }] = other
  save = json.encode(sheet)
  expect read_sheet(save) == sheet
  expect read_sheet(save.replace("\"is_left_alone\":false", "\"is_left_alone\":true")) is none
}
