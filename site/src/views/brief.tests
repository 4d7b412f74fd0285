import test_tabs { css, open_tab }

with test_tabs

test "a small jug's tag doesn't cover the number under it in the sketch" {
  tab = open_tab("/?urn=large-361")
  expect tab.texts(css(".level text"))[..2] == ["15", "17"]
  (numbers, tags) = (tab.bounding_boxes(css(".level text")), tab.bounding_boxes(css(".level rect")))
  expect not tags[1].overlaps(numbers[0])
}
