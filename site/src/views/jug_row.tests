import test_tabs { css, open_tab, role }
import ../rules/collection
import ../testing/layout { screens }
import ../testing/playing { empty_jugs, open_on_touch_screen, open_with, pour_all, stack }

with test_tabs

test "each jug shows what it holds, and the level that it reaches" {
  tab = open_tab("/")
  expect tab.texts(css(".jugs text")) == ["4", "10"]
  expect tab.texts(css(".jugs .stop")) == ["to 4", "to 14"]
  expect tab.is_disabled("Pour")
}

test "a jug is empty once it has been poured, even if it missed, until the urn is drained" {
  tab = open_tab("/")
  stack(tab, [3, 2])
  expect empty_jugs(tab) == 0
  pour_all(tab)
  expect empty_jugs(tab) == 1
  expect tab.is_visible(role(:img, "The honey jug, 4 cups, empty"))
    and tab.is_visible(role(:img, "The wine jug, 10 cups"))
  tab.click("Take off ring 2")
  expect empty_jugs(tab) == 0 and tab.is_visible(role(:img, "The honey jug, 4 cups"))
}

test "at any size, the page fits and no jug's level covers another's, before a pour and after" {
  set_time_limit(120s)
  tab = open_with("12", collection.numbered(12).design, has_won: each(false, true))
  for (width, height) in [(320, 568), (360, 640), (414, 896), (568, 320), (667, 375), (832, 600)] {
    tab.resize(width, height)
    expect not tab.overflows_horizontally(css("html"))
    row = tab.bounding_boxes(css(".jugs .stop, .pour"))
    for at, box in row { expect not row[..at].any(other => other.overlaps(box)) }
  }
}

test "no jug's total runs into the next on any touch screen, before a pour or after" {
  set_time_limit(120s)
  tab = open_on_touch_screen("/?urn=12&wheel=6f-11-9-3-1f-2f-10-5-12")
  if each(false, true) { pour_all(tab) }
  for (width, height) in screens.list() + List.filled_by(20, at => (568 + 23 * at, 390)) {
    tab.resize(width, height)
    row = tab.bounding_boxes(css(".jugs .stop, .pour"))
    for at in 1..row.size { expect not row[at].overlaps(row[at - 1]) }
    expect not tab.overflows_horizontally(css("html"))
  }
}
