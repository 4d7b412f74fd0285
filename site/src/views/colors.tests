// These look at the pixels that Chromium has drawn, so they see what the style sheets do.
// test/colors.sh runs them. They're marked browser_only so that a plain `stet test`, which may not
// start read_pixels.mjs, leaves them out.
import test_tabs { BrowserTab, becomes_true, browser_only, css, open_tab, wait }
import ../testing/pixels { Pixel, Screenshots, pixels_in }
import ../testing/playing { lift_each, message, pour_all, stack }

with test_tabs
with Screenshots = process("../testing/read_pixels.mjs")

table Color | r: Int | g: Int | b: Int {
  honey     | 242    | 177    | 52
  wine      | 207    | 58     | 102
  blue      | 33     | 73     | 176
  green     | 29     | 122    | 72
  red       | 185    | 45     | 45
}

// This allows for some shading. The closest two colors, wine and red, are 62 apart.
const nearness = 30

fn Pixel.looks(self, color: Color) -> Bool {
  (@r - color.r).pow(2) + (@g - color.g).pow(2) + (@b - color.b).pow(2) < nearness * nearness
}

// For each element, the colors that fill at least a fifth of its box. The picture is left in
// tmp/screenshots.
fn colors_of(tab: BrowserTab, selector: Str, picture: Str) -> List<List<Color>> {
  pixels_of(tab, selector, picture).map(pixels => {
    Color.all.filter(color => pixels.count(pixel => pixel.looks(color)) * 5 >= pixels.size)
  })
}

// For each element, a grid of pixels from all over its box.
fn pixels_of(tab: BrowserTab, selector: Str, picture: Str) -> List<List<Pixel>> {
  tab.screenshot(picture)
  tab.bounding_boxes(css(selector)).map(box => pixels_in(box, picture))
}

test "the lower band is honey and the upper is wine, as the wine is poured and as the urn turns" {
  browser_only()
  set_time_limit(120s)
  tab = open_tab("/?urn=1")
  stack(tab, [1, 3, 2])
  tab.set_frame_rate(10)
  tab.click("Pour")
  expect becomes_true(3s, () => tab.count(css(".band")) == 2)
  wait(500ms)
  expect message(tab) == "Pouring the wine jug…" and tab.count(css(".stream")) == 1
  expect colors_of(tab, ".band", "bands-pouring") == [[:honey], [:wine]]

  wait(4s)
  expect colors_of(tab, ".fired .band", "bands-turning") == [[:honey], [:wine]]
}

test "a painted line can be seen, on the shelf and in the urn" {
  browser_only()
  set_time_limit(120s)
  tab = open_tab("/?urn=1")
  expect colors_of(tab, ".shelf .paint", "lines-on-shelf") == [[:blue], [:blue]]
  stack(tab, [1, 2])
  wait(1s)
  expect colors_of(tab, ".stacked-ring .paint", "lines-in-urn") == [[:blue], [:blue]]
}

test "a level is blue until its jug has met it, and red in the row if its jug has missed" {
  browser_only()
  set_time_limit(120s)
  tab = open_tab("/?urn=1")
  stack(tab, [1, 2])
  wait(1s)
  expect tab.texts(css(".line-tag")) == ["4", "8"]
  expect colors_of(tab, ".line-tag rect", "levels-dry") == [[:blue], [:blue]]
  expect colors_of(tab, ".jugs .stop", "levels-dry") == [[:blue], [:blue]]

  pour_all(tab)
  wait(1s)
  expect colors_of(tab, ".line-tag rect", "levels-poured") == [[:green], [:blue]]
  expect colors_of(tab, ".jugs .stop", "levels-poured") == [[:green], [:red]]
}

test "the figures of a ring that's in use stand out from the shelf" {
  browser_only()
  set_time_limit(120s)
  tab = open_tab("/?urn=1")
  stack(tab, [1, 3])
  lift_each(tab, [2])
  wait(1s)
  figures = pixels_of(tab, ".shelf .cups, .shelf .rim-stamp text", "figures-in-use")
  expect figures.size == 11

  // Each is light on dark.
  for pixels in figures {
    expect pixels.any(pixel => pixel.g > 170) and pixels.any(pixel => pixel.g < 90)
  }
}

test "a poured jug is only an outline, in its own color" {
  browser_only()
  set_time_limit(120s)
  tab = open_tab("/?urn=1")
  stack(tab, [1, 3, 2])

  // A jug's number is written on its belly.
  expect colors_of(tab, ".jugs text", "jugs-full") == [[:honey], [:wine]]
  pour_all(tab)
  wait(1s)
  expect colors_of(tab, ".jugs text", "jugs-empty").all(colors => colors.is_empty())
  [first, second] = pixels_of(tab, ".jugs .pot", "jugs-empty") else panic("there are two jugs")
  expect first.count(pixel => pixel.looks(:honey)) > 20
  expect second.count(pixel => pixel.looks(:wine)) > 20
}
