import test_tabs { css, open_tab }
import ./rules/collection
import ./testing/playing { message, open_with, stack }

with test_tabs

// The first urn's pile is a 3-4 ring of 6 cups with a line at 4, a 4-5 ring of 7 cups with a line
// at 2, and a plain 4-4 ring of 6 cups.

test "each ring shows its rims, and its cups over and under its line" {
  tab = open_tab("/")
  expect tab.texts(css(".shelf .rim-stamp")) == ["4", "3", "5", "4", "4", "4"]
  expect tab.texts(css(".shelf .cups")) == ["2", "4", "5", "2", "6"]

  tab.click("Flip ring 1")
  expect tab.texts(css(".shelf .rim-stamp")) == ["3", "4", "5", "4", "4", "4"]
  expect tab.texts(css(".shelf .cups")) == ["4", "2", "5", "2", "6"]
}

test "the urn shows its mouth, and the cups under each line" {
  tab = open_tab("/")
  stack(tab, [1, 3, 2])
  expect tab.texts(css(".line-tag")) == ["4", "14"]
  expect tab.texts(css(".stage .rim-stamp")) == ["5"]
}

test "a ring comes off with those that are over it" {
  tab = open_tab("/")
  stack(tab, [1, 3, 2])
  tab.click("Take off ring 3")
  expect tab.count(css(".stacked-ring")) == 1 and tab.is_visible("Stack ring 2")
}

test "a move that would break a joint is refused, with the reason" {
  tab = open_tab("/")
  stack(tab, [2, 1])
  expect message(tab) == "That ring won't join. It has no rim of 5."
  expect tab.count(css(".stacked-ring")) == 1 and tab.count(css(".misfit")) == 2

  tab.click("Flip ring 2")
  stack(tab, [1])
  expect message(tab) == "The urn holds 13 cups. It has a line for each jug, so try a pour."
  tab.click("Flip ring 1")
  expect message(tab) == "Flipped there, its rims wouldn't join. Take it off first."
  expect tab.texts(css(".line-tag")) == ["5", "9"]
}

test "the bare wheel says where the lines have to be, and the urn says where they are" {
  tab = open_tab("/?urn=3")
  expect tab.texts(css(".brief .levels")) == ["3, 10 and 21 cups"]
  expect tab.texts(css(".sketch text")) == ["3", "10", "21"]
  for _ in 0..3 { tab.press("h") }
  expect tab.count(css(".brief")) == 0
  expect tab.name_of(css(".stage")) == "An urn of 3 rings, with lines at 3 and 10 cups"
}

test "the largest pile fits a phone, with the urn in sight from the last shelf" {
  tab = open_tab("/?urn=12")
  tab.resize(360, 640)
  expect not tab.overflows_horizontally(css("html"))
  stack(tab, [12])
  expect tab.bounding_box(css(".niche")).y >= 0.0 and tab.count(css(".stacked-ring")) == 1
}

test "the largest urn still fits a narrow phone once its jugs have been poured" {
  tab = open_with("12", collection.numbered(12).design, has_won: true)
  tab.resize(320, 568)
  expect not tab.overflows_horizontally(css("html"))
}

test "at any size, the page fits and no jug's level covers another's, before a pour and after" {
  set_time_limit(120s)
  tab = open_with("12", collection.numbered(12).design, has_won: each(false, true))
  for (width, height) in [(320, 568), (360, 640), (414, 896), (568, 320), (667, 375), (832, 600)] {
    tab.resize(width, height)
    expect not tab.overflows_horizontally(css("html"))
    row = tab.bounding_boxes(css(".jugs .stop, .pour"))
    for at, box in row { expect not row[..at].any(other => other.overlaps(box)) }
  }
}

test "the page stands up to random clicks and reloads" {
  set_time_limit(120s)
  tab = open_tab("/?urn=6")
  tab.set_frame_rate(4)
  tab.run_random_steps(80)
}

test "the rims that would join the urn are lit, and each ring is described in words" {
  tab = open_tab("/")
  stack(tab, [3])
  expect tab.texts(css(".shelf .lit")) == ["4", "4"]
  expect tab.attribute("Stack ring 1", "aria-description")
    == "Rim 3 below and 4 above. It holds 6 cups, and has a line 4 up."
}
