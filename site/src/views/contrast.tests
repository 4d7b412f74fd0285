// test/high_contrast.sh runs these in Chromium's high-contrast themes. They also hold without one.
import test_tabs { BoundingBox, BrowserTab, browser_only, css, open_blank_tab, wait }
import ./pixels { Pixel, Screenshots, pixels_in }

with test_tabs
with Screenshots = process("read_pixels.mjs")

// This and `contrast` are as WCAG defines them.
fn luminance(pixel: Pixel) -> F64 {
  [r, g, b] = [pixel.r, pixel.g, pixel.b].map(level => {
    share = F64(level) / 255.0
    if share <= 0.04045 { share / 12.92 } else { ((share + 0.055) / 1.055).pow(2.4) }
  }) else panic("there are three")

  0.2126 * r + 0.7152 * g + 0.0722 * b
}

// How far each figure's ink stands out from the ground that's round it.
fn contrasts(tab: BrowserTab, selector: Str, picture: Str) -> List<F64> {
  tab.bounding_boxes(css(selector)).map(box => {
    // The top and the bottom of a text's box may be off its stamp.
    middle = BoundingBox { ..box, y: box.y + box.height * 0.2, height: box.height * 0.6 }
    levels = pixels_in(middle, picture).map(pixel => luminance(pixel) + 0.05)
    (levels.max() else 1.0) / (levels.min() else 1.0)
  })
}

fn open_in_theme(address: Str, is_dark: Bool) -> BrowserTab {
  tab = open_blank_tab()
  tab.resize(1280, 800)
  tab.set_dark_mode(is_dark)
  tab.visit(address)
  wait(1s)
  tab
}

test "the cups beside the shelf's rings and the piece can be read in a high-contrast theme" {
  browser_only()
  set_time_limit(120s)
  is_dark = each(false, true)
  tab = open_in_theme("/?urn=12&wheel=6f-11&board=9-3-1f", is_dark)
  picture = "contrast-cups-{is_dark}"
  tab.screenshot(picture)

  // The theme has taken the blue out of the niche, and left white or near black.
  if Screenshots.is_high_contrast() {
    ground = pixels_in(tab.bounding_box(css(".stage")), picture)[200]
    expect ground.r == ground.b and (ground.r < 128) == is_dark
  }

  figures = ".gauge text, .shelf li:is(:nth-child(4), :nth-child(10)) .cups"
  expect tab.texts(css(figures)) == ["5", "9", "12", "8", "6", "2", "4"]
  for ratio in contrasts(tab, figures, picture) { expect ratio >= 4.5 }
}
