import test_tabs { css, open_tab }

with test_tabs

test "the help opens at its first rule on a phone" {
  tab = open_tab("/")
  tab.resize(360, 640)
  tab.click("How to play")
  expect tab.bounding_box(css("dialog li:first-child")).y > tab.bounding_box(css("dialog")).y
}
