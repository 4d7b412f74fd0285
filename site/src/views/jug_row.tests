import test_tabs { css, open_tab, role }
import ../rules/collection
import ../testing/layout { expect_no_overlaps, screens }
import ../testing/playing { empty_jugs, open_on_touch_screen, open_with, pour_all, stack }

with test_tabs

test "each jug shows what it holds, and the level that it reaches" {
  tab = open_tab("/")
  expect tab.texts(css(".jugs text")) == ["4", "10"]
  expect tab.texts(css(".jugs .stop")) == ["to 4", "to 14"]
  expect tab.is_disabled("Pour")
}

test "a jug is empty once it has been poured, even if it missed, until the urn is drained" {
  tab = open_tab("/")
  stack(tab, [3, 2])
  expect empty_jugs(tab) == 0
  pour_all(tab)
  expect empty_jugs(tab) == 1
  expect tab.is_visible(role(:img, "The honey jug, 4 cups, empty"))
    and tab.is_visible(role(:img, "The wine jug, 10 cups"))
  tab.click("Take off ring 2")
  expect empty_jugs(tab) == 0 and tab.is_visible(role(:img, "The honey jug, 4 cups"))
}

test "on any screen, the page fits and no jug's total runs into another, before a pour or after" {
  set_time_limit(120s)
  (is_touch_screen, has_won) = (each(false, true), each(false, true))
  tab = if is_touch_screen {
    open_on_touch_screen("/?urn=12&wheel=6f-11-9-3-1f-2f-10-5-12")
  } else {
    open_with("12", collection.numbered(12).design, has_won: has_won)
  }

  if is_touch_screen and has_won { pour_all(tab) }

  // The row is tightest on a phone that's on its side.
  for (width, height) in screens + List.filled_by(20, at => (568 + 23 * at, 390)) {
    tab.resize(width, height)
    expect not tab.overflows_horizontally(css("html"))
    expect_no_overlaps(tab.bounding_boxes(css(".jugs .stop, .pour")))
  }
}
