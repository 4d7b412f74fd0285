import test_tabs { becomes_true, css }
import ../playing { message, open_with }
import ../rules/collection
import ./reading { attribute, nth }

with test_tabs

test "each of six jugs keeps its own color in the row, as it's poured, and in the finished urn" {
  tab = open_with("12", collection.numbered(12).design)
  colors = List.filled_by(6, jug => {
    attribute(tab, ".jugs > {nth("li", jug)} .pot > :nth-child(2)", "fill")
  })

  expect Set.of(colors).size == 6

  tab.set_frame_rate(4)
  tab.click("Pour")
  for jug, name in ["honey", "wine", "mint", "violet", "sky", "olive"] {
    expect becomes_true(3s, () => tab.count(css(".band")) == jug + 1)
    expect message(tab) == "Pouring the {name} jug…"
    expect attribute(tab, ".tipping > g > :nth-child(2)", "fill") == colors[jug]
    expect attribute(tab, "g:has(> .stream)", "stroke") == colors[jug]
    expect attribute(tab, ".surface", "fill") == colors[jug]
    for band in 0..=jug {
      expect attribute(tab, ".zoom > {nth(".band", band)}", "fill") == colors[band]
    }
  }

  expect becomes_true(3s, () => tab.count(css(".fired .band")) == 6)
  for jug, color in colors {
    expect attribute(tab, ".fired > {nth(":has(> .band)", jug)}", "fill") == color
  }
}
