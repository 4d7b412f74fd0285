// What the tests of layout share.

// From the smallest phones up, with sizes on both sides of where the layout changes.
pub const screens = [
  (320, 568),
  (568, 320),
  (568, 568),
  (667, 375),
  (831, 320),
  (832, 320),
  (932, 430),
  (832, 1100),
  (1119, 500),
  (1120, 640),
  (1536, 900),
]
