// These read the drawing back. A ring is 5 × cups ÷ (its mean squared width) units high, a unit is
// 40 in the picture, and a level is rounded down to a two-hundredth of its ring.
import test_tabs { BrowserTab, css, open_tab }
import ../rules/collection { urn_count }
import ../rules/ring { Ring }
import ../testing/calipers
import ../testing/playing { message, open_with, pour_all, stack }
import ../testing/reading { attribute, corners, nth, numbers }

with test_tabs

test "a ring stands on the one under it, with its line painted where its volume says" {
  tab = open_tab("/")
  stack(tab, [3, 2])
  second = "g:has(> .stacked-ring) + g:has(> .stacked-ring)"
  expect tab.attribute(css(second), "transform") == "translate(0 -75)"

  // The ring is 68.85 high. Two of its seven cups reach a width of ∛(4³ + 61 × 2/7), a third of the
  // way up.
  expect attribute(tab, "{second} .paint", "d").starts_with("M -86.6 -22.7 ")
}

test "each band of the finished urn runs from one line to the next" {
  tab = open_tab("/")
  stack(tab, [1, 3, 2])
  pour_all(tab)

  // The first line is 72% up a ring that's 97.3 high. The second is 22.7 over the next ring's 75.
  honey = attribute(tab, ".fired [fill='#f2b134'] .band", "d")
  wine = attribute(tab, ".fired [fill='#cf3a66'] .band", "d")
  expect honey.starts_with("M -60.0 ") and honey.contains("L -74.4 -70.1 L 74.4 -70.1")
  expect wine.starts_with("M -74.4 -70.1 ") and wine.contains("L -86.6 -195.0 L 86.6 -195.0")
}

// The band lies against the wall, from where `from` cups come up to where `to` cups do.
fn expect_band(tab: BrowserTab, selector: Str, urn: [Ring], from: Int, to: Int) {
  wall = corners(tab, selector)
  highest = wall.min_by(point => point.y) else panic("the band is empty")
  expect calipers.is_at_level(wall[0].y, urn, from) and calipers.is_at_level(highest.y, urn, to)
  for point in wall {
    expect point.x.abs().is_near(calipers.radius(urn, -point.y), 0.3)
  }
}

test "every finished urn has a band for each jug, a hoop for each ring, and a glaze round it all" {
  number = each(1..=urn_count)
  puzzle = collection.numbered(number)
  urn = puzzle.design
  tab = open_with("{number}", urn, has_won: true)
  expect tab.count(css(".fired .band")) == puzzle.jugs.size
  var poured = 0
  for jug, cups in puzzle.jugs {
    expect_band(tab, ".fired > {nth(":has(> .band)", jug)} .band", urn, poured, poured + cups)
    poured += cups
    expect calipers.is_at_level(corners(tab, ".fired > {nth(".met-line", jug)}")[0].y, urn, poured)
  }

  for at in 0..urn.size {
    hoop = corners(tab, ".fired > {nth(".hoop", at)}")[0]
    expect hoop.y.is_near(-calipers.height(urn[..at]), 0.06)
  }

  expect numbers(tab, ".fired ellipse.clay", "cy")[0].is_near(-calipers.height(urn), 0.01)
  glaze = corners(tab, ".fired .glaze")
  expect glaze.any(point => point.y.is_near(-calipers.height(urn), 0.06))
  for point in glaze {
    expect point.x.abs().is_near(calipers.radius(urn, -point.y) + 5.0, 0.3)
  }
}

test "a tall urn that's too small holds each band at its level, and the last up to its brim" {
  urn = collection.numbered(12).design[..8]
  tab = open_with("12", urn)
  pour_all(tab)
  expect message(tab) == "The olive jug spilled 2 cups. The urn holds only 62."
  expect tab.count(css(".band")) == 6
  expect attribute(tab, ".spill", "fill") == attribute(tab, ".zoom > {nth(".band", 5)}", "fill")
  levels = [0, 15, 24, 36, 49, 57, 62]
  for jug in 0..6 {
    expect_band(tab, ".zoom > {nth(".band", jug)}", urn, levels[jug], levels[jug + 1])
  }
}

test "a tall finished urn is all in sight" {
  tab = open_with("12", collection.numbered(12).design, has_won: true)
  (stage, urn) = (tab.bounding_box(css(".stage")), tab.bounding_box(css(".fired")))
  expect stage.y < urn.y and urn.y + urn.height < stage.y + stage.height
}
