import test_tabs { css, open_tab }
import ./testing/playing { stack }

with test_tabs

test "the largest pile fits a phone, with the urn in sight from the last shelf" {
  tab = open_tab("/?urn=12")
  tab.resize(360, 640)
  expect not tab.overflows_horizontally(css("html"))
  stack(tab, [12])
  expect tab.bounding_box(css(".niche")).y >= 0.0 and tab.count(css(".stacked-ring")) == 1
}

test "the page stands up to random clicks and reloads" {
  set_time_limit(120s)
  tab = open_tab("/?urn=6")
  tab.set_frame_rate(4)
  tab.run_random_steps(80)
}
