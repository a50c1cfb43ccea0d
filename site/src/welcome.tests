import test_tabs { css, open_tab }
import ./page_helpers { advice, enter }

with test_tabs

test "a new sheet is filled in from nothing" {
  tab = open_tab("/")
  tab.click("Start with my engine")
  expect tab.is_focused("Name") and tab.count(css(".welcome, .spare, .plan")) == 0
  expect tab.is_visible("The plan appears here once a valve has its range, its gap and its shim.")
  enter(tab, "Gap of Intake 2", "0,31")
  enter(tab, "Shim of Intake 2", "3,2")
  expect tab.is_visible("No range yet")
  enter(tab, "Intake: smallest gap", "0,2")
  enter(tab, "Intake: largest gap", "0,25")
  expect advice(tab, "Intake 2") == "3.30 to buy"
}

test "a damaged save is mentioned" {
  tab = open_tab("/")
  tab.store(each(:local, :unsent), "sheet", "damaged")
  tab.reload()
  expect tab.has_text(css("main"), "The sheet that this browser had saved can’t be read")
  enter(tab, "Gap of Intake 1", "0,19")
  expect not tab.has_text(css("main"), "The sheet that this browser had saved can’t be read")
}
