// These read back the urn that's being built, and measure it with testing/calipers.tests.
import test_tabs { css, open_tab }
import ../rules/collection { urn_count }
import ../testing/calipers
import ../testing/playing { open_with, stack }
import ../testing/reading { corners, nth, numbers }

with test_tabs

test "the urn shows its mouth, and the cups under each line" {
  tab = open_tab("/")
  stack(tab, [1, 3, 2])
  expect tab.texts(css(".line-tag")) == ["4", "14"]
  expect tab.texts(css(".stage .rim-stamp")) == ["5"]
}

test "each ring stands on all those under it, and has its own wall" {
  number = each(1..=urn_count)
  urn = collection.numbered(number).design
  tab = open_with("{number}", urn)
  expect tab.count(css(".stacked-ring")) == urn.size
  for at, ring in urn {
    drawn = ".zoom > {nth(":has(> .stacked-ring)", at)}"
    place = numbers(tab, drawn, "transform")
    expect place[0] == 0.0 and place[1].is_near(-calipers.height(urn[..at]), 0.01)

    wall = corners(tab, "{drawn} .hollow")
    expect wall[0].y == 0.0
    expect wall.any(point => point.y.is_near(-calipers.height([ring]), 0.06))
    edges = corners(tab, "{drawn} .cut-edge")
    expect wall.all(point => edges.has(point))
    for point in wall {
      expect point.x.abs().is_near(calipers.radius([ring], -point.y), 0.3)
    }
  }
}

test "each line and its tag are as high as the cups under them come" {
  number = each(1..=urn_count)
  urn = collection.numbered(number).design
  tab = open_with("{number}", urn)
  var under = 0, levels = List<Text>()
  for at, ring in urn {
    paint = ".zoom > {nth(":has(> .stacked-ring)", at)} .paint"
    expect tab.count(css(paint)) == Int(ring.line is not none)
    if ring.line is some(line) {
      expect calipers.is_at_level(corners(tab, paint)[0].y, [ring], line)
      expect corners(tab, "{paint}-level")[0] == corners(tab, paint)[0]
      tag = numbers(tab, ".zoom > {nth(".line-tag", levels.size)}", "transform")
      expect calipers.is_at_level(tag[1], urn, under + line)
      levels.push("{under + line}")
    }

    under += ring.cups
  }

  expect tab.texts(css(".line-tag")) == levels
}

test "a tall urn fits the stage, with its mouth's stamp and the next ring's preview on top" {
  urn = collection.numbered(12).design
  tab = open_with("12", urn[..8])
  top = calipers.height(urn[..8])
  expect (numbers(tab, ".zoom", "style")[0] * top).is_near(465.0, 0.1)
  expect tab.texts(css(".stage .rim-stamp")) == ["3"]
  expect top < -numbers(tab, ".stage .rim-stamp", "transform")[1] < top + 30.0

  // The last line is 2 cups up a ring that goes on top of 62.
  tab.hover(css(".shelf li:not(.stacked):has(.paint) .ring"))
  expect numbers(tab, ".preview .faint", "transform")[1].is_near(-top, 0.01)
  expect tab.texts(css(".preview .line-tag")) == ["64"]
  expect calipers.is_at_level(numbers(tab, ".preview .line-tag", "transform")[1], urn, 64)
}
