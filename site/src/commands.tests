import test_tabs { css, open_tab, wait }
import ./testing/playing { message, stack }

with test_tabs

test "the keys flip, take off, undo and pour, and do nothing to an empty wheel" {
  tab = open_tab("/")
  for key in ["f", "backspace", "ctrl+z", "p"] { tab.press(key) }
  expect message(tab) == "Pick a ring from the shelf to begin the urn."

  stack(tab, [1])
  tab.press("f")
  expect tab.texts(css(".line-tag")) == ["2"]
  tab.press("backspace")
  expect tab.count(css(".stacked-ring")) == 0
  tab.press("ctrl+z")
  tab.press("p")
  tab.press("p")
  wait(3s)
  expect message(tab) == "The honey jug stopped at 4 cups, 2 over the line at 2."
}
