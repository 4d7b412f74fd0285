import test_tabs { css, open_tab, wait }
import ./testing/playing { message, pour_all, stack }

with test_tabs

test "Undo takes back each move, and passes over those that were refused" {
  tab = open_tab("/")
  expect tab.is_disabled("Undo") and tab.is_disabled("Start over")
  stack(tab, [1, 2, 3])
  tab.click("Start over")
  expect tab.count(css(".stacked-ring")) == 0
  tab.click("Undo")
  expect tab.texts(css(".line-tag")) == ["4", "8"]
  tab.click("Undo")
  expect tab.texts(css(".line-tag")) == ["4"]
  tab.click("Undo")
  expect tab.is_disabled("Undo")
}

test "Undo doesn't reach back into another puzzle" {
  tab = open_tab("/")
  stack(tab, [1, 3, 2])
  pour_all(tab)
  tab.click("Next urn")
  tab.press("ctrl+z")
  expect tab.is_disabled("Undo") and tab.count(css(".stacked-ring")) == 0
}

test "a move that's refused during a pour doesn't hide how it ended" {
  tab = open_tab("/")
  stack(tab, [1, 3, 2])
  tab.click("Pour")
  tab.click("Flip ring 1")
  wait(4s)
  expect message(tab) == "It measures true, just as the potter meant."
}
