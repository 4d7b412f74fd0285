// Reads the pixels that Chromium has drawn. read_pixels.mjs answers the port.
import test_tabs { BoundingBox }
import ./reading { Point }

pub data Pixel { r: Int, g: Int, b: Int }

pub port Screenshots {
  pixels(name: Str, points: [Point]) -> List<Pixel>

  // The high-contrast theme that Chromium was started with: "light", "dark" or "none".
  theme() -> Text
}

// A grid of pixels from all over a box, in a picture that's in tmp/screenshots.
pub fn pixels_in(box: BoundingBox, picture: Str) -> List<Pixel> {
  grid = List.filled_by(400, at => Point {
    x: box.x + box.width * (F64(at % 20) + 0.5) / 20.0,
    y: box.y + box.height * (F64(at / 20) + 0.5) / 20.0,
  })

  Screenshots.pixels(picture, grid)
}
