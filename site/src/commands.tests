import test_tabs { css, open_tab, wait }
import ./testing/playing { message, pour_all, stack }

with test_tabs

test "Undo takes back each move, and passes over those that were refused" {
  tab = open_tab("/")
  expect tab.is_disabled("Undo") and tab.is_disabled("Start over")
  stack(tab, [1, 2, 3])
  tab.click("Start over")
  expect tab.count(css(".stacked-ring")) == 0
  tab.click("Undo")
  expect tab.texts(css(".line-tag")) == ["4", "8"]
  tab.click("Undo")
  expect tab.texts(css(".line-tag")) == ["4"]
  tab.click("Undo")
  expect tab.is_disabled("Undo")
}

test "Undo doesn't reach back into another puzzle" {
  tab = open_tab("/")
  stack(tab, [1, 3, 2])
  pour_all(tab)
  tab.click("Next urn")
  tab.press("ctrl+z")
  expect tab.is_disabled("Undo") and tab.count(css(".stacked-ring")) == 0
}

test "hints mend a wrong urn, and then finish it" {
  tab = open_tab("/")
  stack(tab, [1, 2])
  tab.click("Hint")
  expect message(tab) == "That urn couldn't meet every line, so 1 ring had to come off."
  tab.click("Hint")
  expect message(tab) == "So far, so good. Here's a ring that can come next."
  tab.click("Hint")
  expect tab.texts(css(".line-tag")) == ["4", "14"]
  tab.click("Hint")
  expect message(tab) == "This urn is right as it stands. Pour!"
}

test "every urn of the collection can be won on the page" {
  set_time_limit(120s)
  tab = open_tab("/?urn={each(1..=12)}")

  // With no sound to make, this stays in the simulated browser, which is quicker.
  tab.click("Turn the sound off")
  tab.set_frame_rate(2)
  for _ in 0..9 { tab.press("h") }
  tab.press("p")
  wait(16s)
  expect tab.count(css(".fired .band")) == tab.count(css(".jugs li"))
}

test "the keys flip, take off, undo and pour, and do nothing to an empty wheel" {
  tab = open_tab("/")
  for key in ["f", "backspace", "ctrl+z", "p"] { tab.press(key) }
  expect message(tab) == "Pick a ring from the shelf to begin the urn."

  stack(tab, [1])
  tab.press("f")
  expect tab.texts(css(".line-tag")) == ["2"]
  tab.press("backspace")
  expect tab.count(css(".stacked-ring")) == 0
  tab.press("ctrl+z")
  tab.press("p")
  tab.press("p")
  wait(3s)
  expect message(tab) == "The honey jug stopped at 4 cups, 2 over the line at 2."
}

test "a move that's refused during a pour doesn't hide how it ended" {
  tab = open_tab("/")
  stack(tab, [1, 3, 2])
  tab.click("Pour")
  tab.click("Flip ring 1")
  wait(4s)
  expect message(tab) == "It measures true, just as the potter meant."
}
