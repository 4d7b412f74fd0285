test "a straight ring is as tall as its cups need" {
  expect Ring(5, 5, cups: 10).height().is_near(2.0, 1e-9)
  expect Ring(2, 2, cups: 2).height().is_near(2.5, 1e-9)
}

test "a flipped ring is as tall as it was, and its line is on the same clay" (ring: Ring) {
  flipped = ring.flipped()
  expect flipped.height() == ring.height()

  line = ring.line else return
  flipped_line = flipped.line else panic("the line has gone")
  from_both_ends = ring.rise(line * drops_in_a_cup) + flipped.rise(flipped_line * drops_in_a_cup)
  expect from_both_ends.is_near(1.0, 0.0051)
}

expect Ring(2, 5, cups: 7, belly: 1, line: 3).flipped() == Ring(5, 2, cups: 7, belly: 1, line: 4)
