// What the tests of layout share.
import test_tabs { BoundingBox }

pub const phones: List<(Int, Int)> = [(320, 568), (568, 320), (360, 640), (844, 390)]

// From the smallest phones up, with sizes on both sides of where the layout changes.
pub const screens: List<(Int, Int)> = phones + [
  (414, 896), (568, 568), (667, 375), (831, 320), (832, 320), (832, 600), (932, 430), (832, 1100),
  (1119, 500), (1120, 640), (1280, 500), (1280, 800), (1536, 900),
]

pub fn expect_no_overlaps(boxes: [BoundingBox]) {
  for at, box in boxes {
    for other in boxes[..at] { expect not other.overlaps(box) }
  }
}

pub fn expect_inside(box: BoundingBox, frame: BoundingBox) {
  expect frame.x <= box.x and box.x + box.width <= frame.x + frame.width
  expect frame.y <= box.y and box.y + box.height <= frame.y + frame.height
}
