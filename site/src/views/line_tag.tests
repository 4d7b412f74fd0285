import test_tabs { BoundingBox, BrowserTab, css, wait }
import ../rules/collection
import ../testing/calipers
import ../testing/layout { expect_inside, expect_no_overlaps, phones, screens }
import ../testing/playing { lines, message, open_on_touch_screen, open_with, pour_all }
import ../testing/reading { corners, nth }

test "a tag turns green only once its jug is empty, and the liquid is at its line" with test_tabs {
  urn = collection.numbered(3).design
  levels = [3, 10, 21]
  tab = open_with("3", urn)
  tab.set_frame_rate(10)
  expect tab.count(css(".line-tag")) == 3 and tab.count(css(".line-tag.met")) == 0
  tab.click("Pour")

  var seen = Set<Int>()
  for _ in 0..100 {
    if tab.count(css(".fired")) == 1 { break }
    emptied = ["honey", "wine", "mint"].find_where(name => message(tab).contains(name))
    met = emptied else panic("no jug is being poured")
    seen.add(met)
    expect tab.texts(css(".line-tag.met")) == levels[..met].map(level => "{level}")
    expect tab.count(css(".jug-met")) == met and tab.count(css(".jug-tipped")) == 1
    for jug in 0..met {
      band = corners(tab, ".zoom > {nth(".band", jug)}")
      expect calipers.is_at_level(band.map(point => point.y).min() else 0.0, urn, levels[jug])
    }

    wait(100ms)
  }

  expect seen.size == 3 and tab.count(css(".fired")) == 1
}

test "after a miss, only the lines that were met are green, until the urn changes" with test_tabs {
  // With its fifth ring upside down, this urn has one line wrong. The three over that are right.
  var urn = copy collection.numbered(12).design
  urn[4] = urn[4].flipped()
  tab = open_with("12", urn)
  pour_all(tab)
  expect message(tab) == "The mint jug stopped at 36 cups, 2 under the line at 38."
  expect tab.texts(css(".line-tag")) == ["15", "24", "38", "49", "57", "64"]
  expect tab.texts(css(".line-tag.met")) == ["15", "24"] and tab.count(css(".drowned-line")) == 2
  expect tab.texts(css(".jug-met text")) == ["15", "9"]
  expect tab.texts(css(".jug-missed text")) == ["12"]
  expect tab.texts(css(".jug-full text")) == ["13", "8", "7"]

  tab.press("backspace")
  expect tab.count(css(".line-tag.met")) == 0 and tab.count(css(".drowned-line")) == 0
  expect tab.count(css(".jug-full")) == 6
}

fn middle(box: BoundingBox) -> F64 { box.y + box.height / 2.0 }

// Each tag is large enough to read, in its order, clear of the others and inside the stage's part
// of the niche, and its pointer runs from the end of its line to the tag.
fn expect_readable_tags(tab: BrowserTab) {
  stage = tab.bounding_box(css(".stage"))
  tags = tab.bounding_boxes(css(".line-tag rect"))
  texts = tab.bounding_boxes(css(".line-tag text"))
  pointers = tab.bounding_boxes(css(".line-tag path"))
  painted = tab.bounding_boxes(css(".stage .paint-level"))
  expect_no_overlaps(tags)
  for at, tag in tags {
    expect texts[at].height >= 11.0
    if at > 0 { expect middle(tag) < middle(tags[at - 1]) }
    expect_inside(tag, stage)
    expect grown(pointers[at], 1.0).overlaps(tag)
    expect grown(pointers[at], 1.0).overlaps(grown(painted[at], stage.width / 30.0))
    expect pointers[at].y - 1.0 <= middle(painted[at]) <= pointers[at].y + pointers[at].height + 1.0
  }
}

fn grown(box: BoundingBox, by: F64) -> BoundingBox {
  BoundingBox {
    x: box.x - by,
    y: box.y - by,
    width: box.width + 2.0 * by,
    height: box.height + 2.0 * by,
  }
}

test "the tallest urn's tags can be read on a phone" with test_tabs {
  tab = open_on_touch_screen("/?urn=12&wheel=6f-11-9-3-1f-2f-10-5-12")
  tab.set_reduced_motion(true)
  (width, height) = phones[each(0..phones.size)]
  tab.resize(width, height)
  expect lines(tab) == ["15", "24", "36", "49", "57", "64"]
  expect_readable_tags(tab)
}

test "an urn's tags can be read on any screen, with a preview or a long message too"
    with test_tabs {
  set_time_limit(120s)
  tab = open_on_touch_screen("/?urn=12&wheel=4")
  tab.press("f")
  tab.set_reduced_motion(true)

  // The tallest urn, the widest ring at the closest zoom, lines that are close, and a tall preview.
  lists = each(
    "wheel=6f-11-9-3-1f-2f-10-5-12",
    "wheel=3-1f",
    "wheel=10f-2-1-3f-12f",
    "wheel=6f-11-9&board=3-1f-2f-10-5-12",
  )
  tab.visit("/?urn=12&{lists}")
  tab.focus("Put on")
  expect message(tab).ends_with("Undo brings yours back.")
  for (width, height) in screens {
    tab.resize(width, height)
    expect_readable_tags(tab)
  }
}
