import test_tabs { css, open_tab }
import ./testing/playing { lines, message, pour_all, stack }

with test_tabs

test "The Beaker is won just as README.md shows" {
  tab = open_tab("/?urn=1")
  expect tab.texts(css("h2")) == ["The Beaker"] and tab.texts(css(".jugs text")) == ["4", "10"]
  expect [1, 2, 3].map(ring => tab.attribute("Stack ring {ring}", "aria-description") else "") == [
    "Rim 3 below and 4 above. It holds 6 cups, and has a line 4 up.",
    "Rim 4 below and 5 above. It holds 7 cups, and has a line 2 up.",
    "Rim 4 below and 4 above. It holds 6 cups, and has no line.",
  ]

  stack(tab, [1])
  expect message(tab) == "The urn holds 6 cups. The next ring needs a rim of 4."
  stack(tab, [3])
  expect message(tab).starts_with("The urn holds 12 cups.")
  stack(tab, [2])
  expect lines(tab) == ["4", "14"]
  pour_all(tab)
  expect message(tab) == "It measures true, just as the potter meant."
}

test "the largest pile fits a phone, with the urn in sight from the last shelf" {
  tab = open_tab("/?urn=12")
  tab.resize(360, 640)
  expect not tab.overflows_horizontally(css("html"))
  stack(tab, [12])
  expect tab.bounding_box(css(".niche")).y >= 0.0 and tab.count(css(".stacked-ring")) == 1
}

test "the page stands up to random clicks and reloads" {
  set_time_limit(120s)
  tab = open_tab("/?urn=6")
  tab.set_frame_rate(4)
  tab.run_random_steps(80)
}
