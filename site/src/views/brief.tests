import test_tabs { BoundingBox, css, open_tab }
import ../rules/choice { Choice }
import ../testing/layout { expect_no_overlaps }
import ../testing/reading { nth, numbers }

with test_tabs

test "the bare wheel says where the lines have to be, and the urn says where they are" {
  tab = open_tab("/?urn=3")
  expect tab.texts(css(".brief .levels")) == ["3, 10 and 21 cups"]
  expect tab.texts(css(".sketch text")) == ["3", "10", "21"]
  for _ in 0..3 { tab.press("h") }
  expect tab.count(css(".brief")) == 0
  expect tab.name_of(css(".stage")) == "An urn of 3 rings, with lines at 3 and 10 cups"
}

test "a small jug's tag doesn't cover the number under it in the sketch" {
  tab = open_tab("/?urn=large-361")
  expect tab.texts(css(".level text"))[..2] == ["15", "17"]
  (levels, tags) = (tab.bounding_boxes(css(".level text")), tab.bounding_boxes(css(".level rect")))
  expect not tags[1].overlaps(levels[0])
}

test "no tag in any puzzle's sketch covers another" (chosen: Choice) {
  set_time_limit(6m)
  tab = open_tab("/?urn={chosen.code()}")
  tags = List.filled_by(chosen.puzzle().jugs.size, jug => {
    tag = ".sketch > {nth(".level", jug)}"
    place = numbers(tab, tag, "transform")
    size = ["width", "height"].map(name => numbers(tab, "{tag} rect", name)[0])
    BoundingBox { x: place[0], y: place[1], width: size[0], height: size[1] }
  })

  expect_no_overlaps(tags)
}
