// hints.tests has the hints, and views/board.tests has the moves of the piece.
import test_tabs { css, open_tab }
import ./testing/playing { message, stack }

with test_tabs

// The first urn's pile is a 3-4 ring of 6 cups with a line at 4, a 4-5 ring of 7 cups with a line
// at 2, and a plain 4-4 ring of 6 cups.

test "a ring comes off with those that are over it" {
  tab = open_tab("/")
  stack(tab, [1, 3, 2])
  tab.click("Take off ring 3")
  expect tab.count(css(".stacked-ring")) == 1 and tab.is_visible("Stack ring 2")
}

test "a move that would break a joint is refused, with the reason" {
  tab = open_tab("/")
  stack(tab, [2, 1])
  expect message(tab) == "That ring won't join. It has no rim of 5."
  expect tab.count(css(".stacked-ring")) == 1 and tab.count(css(".misfit")) == 2

  tab.click("Flip ring 2")
  stack(tab, [1])
  expect message(tab) == "The urn holds 13 cups. It has a line for each jug, so try a pour."
  tab.click("Flip ring 1")
  expect message(tab) == "Flipped there, its rims wouldn't join. Take it off first."
  expect tab.texts(css(".line-tag")) == ["5", "9"]
}
