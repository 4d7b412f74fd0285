import test_tabs { becomes_true, css }
import ../rules/collection
import ../testing/calipers
import ../testing/playing { message, open_with }
import ../testing/reading { attribute, nth, numbers }

with test_tabs

test "each of six jugs keeps its own color in the row, as it's poured, and in the finished urn" {
  tab = open_with("12", collection.numbered(12).design)
  colors = List.filled_by(6, jug => {
    attribute(tab, ".jugs > {nth("li", jug)} .pot > :nth-child(2)", "fill")
  })

  expect Set.of(colors).size == 6

  tab.set_frame_rate(4)
  tab.click("Pour")
  for jug, name in ["honey", "wine", "mint", "violet", "sky", "olive"] {
    expect becomes_true(3s, () => tab.count(css(".band")) == jug + 1)
    expect message(tab) == "Pouring the {name} jug…"
    expect attribute(tab, ".tipping > g > :nth-child(2)", "fill") == colors[jug]
    expect attribute(tab, "g:has(> .stream)", "stroke") == colors[jug]
    expect attribute(tab, ".surface", "fill") == colors[jug]
    for band in 0..=jug {
      expect attribute(tab, ".zoom > {nth(".band", band)}", "fill") == colors[band]
    }
  }

  expect becomes_true(3s, () => tab.count(css(".fired .band")) == 6)
  for jug, color in colors {
    expect attribute(tab, ".fired > {nth(":has(> .band)", jug)}", "fill") == color
  }
}

test "the stream falls from over a tall urn's mouth to the top of its liquid" {
  urn = collection.numbered(12).design
  tab = open_with("12", urn)
  tab.set_frame_rate(4)
  tab.click("Pour")
  expect becomes_true(6s, () => tab.count(css(".band")) == 3)
  [_, spout, foot] = numbers(tab, ".stream", "d") else panic("the stream isn't one straight line")
  expect -spout > calipers.height(urn)
  expect calipers.level(urn, 24) < -foot < calipers.level(urn, 36) + 3.0
}

test "the sketch on the bare wheel has the jugs' colors, from the lowest up" {
  tab = open_with("12", [])
  for jug in 0..6 {
    expect attribute(tab, ".sketch > {nth(".wash", jug)}", "fill")
      == attribute(tab, ".jugs > {nth("li", jug)} .pot > :nth-child(2)", "fill")
  }
}
