import test_tabs { css, open_tab }

// The first version saved this. The intake's step is ticked, and so is one of an earlier plan.
const early_save = """
  \{"engine":"Giulia","layout":\{"cylinders":1},"intake":\{"min":"0.15","max":"0.2"},
  "readings":[[\{"cylinder":1,"side":"intake","number":1},\{"gap":"0.27","shim":"2.6"}]],
  "ticked":[
  \{"place":\{"cylinder":1,"side":"intake","number":1},"taken_out":2600,"put_in":2700},
  \{"place":\{"cylinder":1,"side":"exhaust","number":1},"taken_out":2500,"put_in":null}]}
  """

test "ticks that were saved with no route stay on their steps" with test_tabs {
  tab = open_tab("/")
  if each(true, false) {
    tab.store(:local, "sheet", early_save)
    tab.reload()
  } else {
    tab.add_file("Giulia.json", "application/json", early_save)
    tab.type(css("input[type=file]"), "Giulia.json")
  }

  expect tab.is_checked("Step 1 is done") and not tab.is_checked("Intake 1 is empty")
  expect tab.has_text(css(".stale"), "since you ticked off Exhaust 1.")

  // From then on the tick has its route, so it doesn't pass to a step that takes a spare.
  tab.type("Thicknesses to add", "2,7")
  tab.click("Add")
  tab.reload()
  expect not tab.is_checked("Step 1 is done")
}
