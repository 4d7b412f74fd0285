// These read the drawing back. A ring is 5 × cups ÷ (its mean squared width) units high, a unit is
// 40 in the picture, and a level is rounded down to a two-hundredth of its ring.
import test_tabs { BrowserTab, css, open_tab }
import ../playing { pour_all, stack }

with test_tabs

fn path(tab: BrowserTab, selector: Str) -> Text { tab.attribute(css(selector), "d") else "" }

test "a ring stands on the one under it, with its line painted where its volume says" {
  tab = open_tab("/")
  stack(tab, [3, 2])
  second = "g:has(> .stacked-ring) + g:has(> .stacked-ring)"
  expect tab.attribute(css(second), "transform") == "translate(0 -75)"

  // The ring is 68.85 high. Two of its seven cups reach a width of ∛(4³ + 61 × 2/7), a third of the
  // way up.
  expect path(tab, "{second} .paint").starts_with("M -86.6 -22.7 ")
}

test "each band of the finished urn runs from one line to the next" {
  tab = open_tab("/")
  stack(tab, [1, 3, 2])
  pour_all(tab)

  // The first line is 72% up a ring that's 97.3 high. The second is 22.7 over the next ring's 75.
  honey = path(tab, ".fired [fill='#f2b134'] .band")
  wine = path(tab, ".fired [fill='#cf3a66'] .band")
  expect honey.starts_with("M -60.0 ") and honey.contains("L -74.4 -70.1 L 74.4 -70.1")
  expect wine.starts_with("M -74.4 -70.1 ") and wine.contains("L -86.6 -195.0 L 86.6 -195.0")
}
