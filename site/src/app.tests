import test_tabs { css, open_tab }

with test_tabs

test "the printout has the plan and the cells to fill in, and none of the controls" {
  tab = open_tab("/")
  expect tab.is_visible("Print") and not tab.is_visible(css(".letterhead"))
  tab.set_printing(true)
  expect tab.texts(css(".letterhead b")) == ["2800 DOHC, 1972"]
  for part in ["#plan .note", ".shopping", ".map", ".order"] { expect tab.is_visible(css(part)) }
  expect tab.is_visible("Gap of Intake 6 afterward")
  for control in ["Print", "Gap of Intake 6", "Add", "Copy", "Tick all", "Record the work"] {
    expect not tab.is_visible(control)
  }
}
