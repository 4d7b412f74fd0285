import test_tabs { BrowserTab, css, open_tab }
import ./playing { message, pour_all, stack }

with test_tabs

const was_flipped = "One ring was upside down, so it's been flipped."
const one_came_off = "That urn couldn't meet every line, so 1 ring had to come off."

fn lines(tab: BrowserTab) -> List<Text> { tab.texts(css(".line-tag:not(.preview *)")) }

test "a hint flips the one ring that's upside down, and Undo takes that back" {
  set_time_limit(120s)
  tab = open_tab("/?urn=12")
  tab.click("Flip ring 6")
  stack(tab, [6, 11, 9, 3, 1, 2, 10, 5, 12])
  expect lines(tab) == ["15", "24", "38", "49", "57", "64"]
  pour_all(tab)
  expect message(tab) == "The mint jug stopped at 36 cups, 2 under the line at 38."

  tab.click("Hint")
  expect message(tab) == was_flipped
  expect tab.count(css(".band")) == 0 and tab.count(css(".stacked-ring")) == 9
  expect lines(tab) == ["15", "24", "36", "49", "57", "64"]
  tab.click("Undo")
  expect lines(tab) == ["15", "24", "38", "49", "57", "64"]

  tab.click("Hint")
  pour_all(tab)
  expect tab.count(css(".fired .band")) == 6
}

test "hints flip one ring at a time from the lowest up, and each flip is saved" {
  tab = open_tab("/?urn=9")
  tab.click("Flip ring 2")
  stack(tab, [2, 6, 3, 5, 9, 1, 8])
  expect lines(tab) == ["13", "18", "25", "41"]
  tab.click("Hint")
  expect lines(tab) == ["10", "18", "25", "41"]
  tab.reload()
  expect lines(tab) == ["10", "18", "25", "41"]
  tab.click("Hint")
  expect lines(tab) == ["10", "16", "25", "41"]
  tab.click("Hint")
  expect message(tab) == "This urn is right as it stands. Pour!"
}

test "a hint leaves a ring that only needs flipping, and the next one flips it" {
  tab = open_tab("/?urn=12")
  tab.click("Flip ring 6")
  stack(tab, [6, 11, 9, 3, 1, 2, 7])
  tab.click("Hint")
  expect message(tab) == one_came_off and lines(tab) == ["15", "24", "38", "49"]
  tab.click("Hint")
  expect message(tab) == was_flipped and lines(tab) == ["15", "24", "36", "49"]
  tab.click("Hint")
  expect message(tab) == "So far, so good. Here's a ring that can come next."
  expect tab.count(css(".stacked-ring")) == 7
}

test "a hint leaves the lowest ring if it can be flipped once it's alone" {
  tab = open_tab("/?urn=2")
  stack(tab, [1, 3])
  tab.click("Hint")
  expect message(tab) == one_came_off and lines(tab) == ["7"]
  tab.click("Hint")
  expect message(tab) == was_flipped and lines(tab) == ["3"]
}

test "a hint takes off a lone ring that's no good either way up" {
  tab = open_tab("/?urn=1")
  stack(tab, [3])
  tab.click("Hint")
  expect message(tab) == one_came_off and tab.count(css(".stacked-ring")) == 0
}
