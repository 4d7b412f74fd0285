import test_tabs { css, open_tab, wait }
import ./rules/collection
import ./testing/playing { message, open_with, pour_all, stack }

with test_tabs

test "an urn that meets every line wins" {
  tab = open_tab("/")
  stack(tab, [1, 3, 2])
  expect message(tab) == "The urn holds 19 cups. It has a line for each jug, so try a pour."
  pour_all(tab)
  expect message(tab) == "It measures true, just as the potter meant."
    and tab.count(css(".jug-met")) == 2
}

test "the pouring ends at the first jug that misses" {
  tab = open_tab("/")
  stack(tab, [3, 2])
  pour_all(tab)
  expect message(tab) == "The honey jug stopped at 4 cups, 4 under the line at 8."
  expect tab.count(css(".band")) == 1 and tab.count(css(".spill")) == 0
  expect tab.count(css(".jug-missed")) == 1 and tab.count(css(".jug-full")) == 1
}

test "a pour can pass a line, or have none to meet" {
  tab = open_tab("/")
  stack(tab, [2])
  pour_all(tab)
  expect message(tab) == "The honey jug stopped at 4 cups, 2 over the line at 2."
  tab.click("Take off ring 2")
  stack(tab, [3])
  pour_all(tab)
  expect message(tab) == "The honey jug stopped at 4 cups, with no line to meet."
}

test "a jug spills if the urn is too small" {
  tab = open_tab("/")
  stack(tab, [1, 2])
  pour_all(tab)
  expect message(tab) == "The wine jug spilled 1 cup. The urn holds only 13."
  expect tab.count(css(".spill")) == 1 and tab.texts(css(".line-tag.met")) == ["4"]
}

test "a band is drawn in its jug's color, at the height that its volume gives" {
  tab = open_tab("/")
  stack(tab, [3])
  pour_all(tab)

  // Four cups in a straight ring 4 wide stand 4 × 5 ÷ 16 units high. That's 50 in the picture,
  // which comes to 49.9 in whole slices.
  expect tab.attribute(css(".band"), "fill") == "#f2b134"
  expect (tab.attribute(css(".band"), "d") else "").contains("L -80.0 -49.9 L 80.0 -49.9")
}

test "changing the urn during a pour drains it, and the pour never wins" {
  tab = open_tab("/")
  stack(tab, [1, 3, 2])
  tab.click("Pour")
  wait(2s)
  expect message(tab) == "Pouring the wine jug…" and tab.is_disabled("Pour")
  tab.click("Take off ring 2")
  wait(5s)
  expect message(tab) == "The urn holds 12 cups. The next ring needs a rim of 4."
  expect tab.count(css(".band")) == 0 and tab.is_enabled("Pour")
}

test "a pour that's cut short wins nothing, even if the urn is put straight back" {
  tab = open_with("1", collection.numbered(1).design)
  tab.set_frame_rate(10)
  tab.press("p")

  // The pour takes a little over three seconds. These fall as each jug tips, flows and is put down.
  wait(each(100ms, 700ms, 1300ms, 1700ms, 2400ms, 3100ms))
  expect message(tab).starts_with("Pouring")
  tab.press("backspace")
  tab.press("ctrl+z")
  expect tab.is_enabled("Pour")
  wait(5s)
  expect tab.count(css(".band")) == 0 and tab.texts(css(".tally")) == ["0/12"]

  pour_all(tab)
  expect tab.count(css(".fired .band")) == 2 and tab.texts(css(".tally")) == ["1/12"]
}

test "flipping a ring on the shelf doesn't disturb a pour, and Hint waits for it" {
  tab = open_with("4", collection.numbered(4).design)
  tab.set_frame_rate(10)
  tab.press("p")
  wait(1s)
  tab.click(css(".shelf li:not(.stacked) .flip"))
  tab.press("h")
  expect message(tab) == "Pouring the honey jug…" and tab.is_disabled("Hint")
  wait(6s)
  expect tab.count(css(".fired .band")) == 3
}

test "Undo drains an urn, and takes a fired one off the wheel" {
  tab = open_with("1", collection.numbered(1).design[..2])
  tab.press("h")
  pour_all(tab)
  expect tab.count(css(".fired .band")) == 2
  tab.press("ctrl+z")
  expect tab.count(css(".fired")) == 0 and tab.count(css(".band")) == 0
}

test "pouring again starts from an empty urn" {
  tab = open_tab("/")
  stack(tab, [3, 2])
  pour_all(tab)
  first_band = tab.attribute(css(".band"), "d")
  pour_all(tab)
  expect tab.attribute(css(".band"), "d") == first_band
}

test "the winning urn turns with a band for each jug, until it's changed" {
  tab = open_tab("/")
  stack(tab, [1, 3, 2])
  pour_all(tab)
  expect tab.count(css(".fired .band")) == 2

  before = tab.attribute(css(".wheel-mark:first-child"), "cx")
  wait(1s)
  expect tab.attribute(css(".wheel-mark:first-child"), "cx") != before

  tab.click("Flip ring 2")
  expect tab.count(css(".fired")) == 1
  tab.click("Take off ring 2")
  expect tab.count(css(".fired")) == 0 and tab.count(css(".stacked-ring")) == 2
}

test "the urn stands still for someone who has asked for less motion" {
  tab = open_tab("/")
  tab.set_reduced_motion(true)
  stack(tab, [1, 3, 2])
  pour_all(tab)
  before = tab.attribute(css(".wheel-mark:first-child"), "cx")
  wait(1s)
  expect before is not none and tab.attribute(css(".wheel-mark:first-child"), "cx") == before
}

test "leaving during a pour wins neither puzzle" {
  tab = open_tab("/")
  stack(tab, [1, 3, 2])
  pour_all(tab)
  tab.click("Next urn")
  stack(tab, [1])
  tab.click("Pour")
  tab.back()
  wait(10s)
  expect message(tab) == "It measures true, just as the potter meant."
  tab.forward()
  expect tab.count(css(".fired")) == 0 and tab.count(css(".band")) == 0
}

test "a puzzle can be poured at once, though the last was left in mid-stream" {
  tab = open_with("1", collection.numbered(1).design, has_won: true)
  tab.click("Next urn")
  for _ in 0..3 { tab.press("h") }
  tab.press("p")
  wait(600ms)
  expect tab.count(css(".stream")) == 1
  tab.back()
  expect tab.is_enabled("Pour")
  tab.press("p")
  expect message(tab) == "Pouring the honey jug…" and tab.count(css(".stream")) == 0
}
