// test/high_contrast.sh runs these in Chromium's high-contrast themes.
import test_tabs { BoundingBox, BrowserTab, browser_only, css, open_blank_tab, wait }
import ../testing/pixels { Pixel, Screenshots, pixels_in }
import ../testing/playing { pour_all }

with test_tabs
with Screenshots = process("../testing/read_pixels.mjs")

// This and `contrast` are as WCAG defines them.
fn luminance(pixel: Pixel) -> F64 {
  [r, g, b] = [pixel.r, pixel.g, pixel.b].map(level => {
    share = F64(level) / 255.0
    if share <= 0.04045 { share / 12.92 } else { ((share + 0.055) / 1.055).pow(2.4) }
  }) else panic("there are three")

  0.2126 * r + 0.7152 * g + 0.0722 * b
}

// How far each figure's ink stands out from the ground that's round it.
fn contrasts(tab: BrowserTab, selector: Str, picture: Str) -> List<F64> {
  tab.bounding_boxes(css(selector)).map(box => {
    // The top and the bottom of a text's box may be off its stamp.
    middle = BoundingBox { ..box, y: box.y + box.height * 0.2, height: box.height * 0.6 }
    levels = pixels_in(middle, picture).map(pixel => luminance(pixel) + 0.05)
    (levels.max() else 1.0) / (levels.min() else 1.0)
  })
}

fn open_in_theme(address: Str) -> BrowserTab {
  tab = open_blank_tab()
  tab.resize(1280, 800)
  tab.set_dark_mode(Screenshots.theme() == "dark")
  tab.visit(address)
  wait(1s)
  tab
}

test "the cups beside the shelf's rings and the piece can be read in a high-contrast theme" {
  browser_only()
  set_time_limit(120s)
  tab = open_in_theme("/?urn=12&wheel=6f-11&board=9-3-1f")
  picture = "contrast-cups-{Screenshots.theme()}"
  tab.screenshot(picture)

  // The theme has taken the blue out of the niche, and left white or near black.
  if Screenshots.theme() != "none" {
    ground = pixels_in(tab.bounding_box(css(".stage")), picture)[200]
    expect ground.r == ground.b and (ground.r < 128) == (Screenshots.theme() == "dark")
  }

  figures = ".gauge text, .shelf li:is(:nth-child(4), :nth-child(10)) .cups"
  expect tab.texts(css(figures)) == ["5", "9", "12", "8", "6", "2", "4"]
  for ratio in contrasts(tab, figures, picture) { expect ratio >= 4.5 }
}

// A theme recolors the page's own text and grounds, but nothing in a picture.
test "every word and figure in the page's pictures stands out, in each state of the game" {
  browser_only()
  set_time_limit(120s)

  // With no theme, the figures of a ring that doesn't fit are dimmed to less than this.
  if Screenshots.theme() == "none" { return }
  (scene, lists) = each(
    ("bare", ""),
    ("building", "&wheel=6f-11-9&board=3-1f"),
    ("missed", "&wheel=6f-11-9-3-1"),
    ("cabinet", ""),
  )

  tab = open_in_theme("/?urn=12{lists}")
  if scene == "missed" { pour_all(tab) }
  if scene == "cabinet" { tab.click("Cabinet") }
  wait(1s)
  picture = "contrast-{scene}-{Screenshots.theme()}"
  tab.screenshot(picture)

  // These are on a jug or a lump of clay, and the faintest has 4.3 with no theme.
  on_clay = ".jug-full text, .cabinet text"
  all = if scene == "cabinet" { ".cabinet text" } else { "svg text" }
  expect tab.count(css(all)) >= 12
  expect fainter_than(4.5, tab, "{all}:not({on_clay})", picture) == []
  expect fainter_than(4.25, tab, "{all}:is({on_clay})", picture) == []
}

fn fainter_than(least: F64, tab: BrowserTab, selector: Str, picture: Str) -> List<Text> {
  texts = tab.texts(css(selector))
  if texts.is_empty() { return [] }
  var faint = List<Text>()
  for at, ratio in contrasts(tab, selector, picture) {
    if ratio < least { faint.push("{texts[at]}: {ratio.to_fixed(1)}") }
  }

  faint
}
