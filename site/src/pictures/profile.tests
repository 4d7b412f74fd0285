// Adds up the cone between each circle and the next. A cup is a column 1 wide and 5 high.
fn cups_inside(profile: [Circle]) -> F64 {
  var volume = 0.0
  for at in 1..profile.size {
    (a, b) = (profile[at - 1].radius, profile[at].radius)
    volume += (profile[at - 1].y - profile[at].y) * (a * a + a * b + b * b) / 3.0
  }

  volume / (20.0 * 20.0 * 200.0)
}

const urn: List<Ring> = [
  Ring(3, 6, cups: 10, line: 3),
  Ring(6, 2, cups: 12, belly: 2, line: 7),
  Ring(2, 2, cups: 2),
]

test "the band that's drawn has the volume that was poured" {
  (from, cups) = (each(0..12), each(1..=12))
  band = between(urn, from * drops_in_a_cup, (from + cups) * drops_in_a_cup) else panic("no band")
  expect cups_inside(band).is_near(F64(cups), 0.15)
}

test "liquid that ends on a line is drawn right at the paint" {
  band = between(urn, 0, 17 * drops_in_a_cup) else panic("no band")
  expect painted_line(urn[1], base: height(urn[..1])) == top(band)
}

test "nothing is drawn before a pour, or over the top" {
  expect between(urn, 90, 90) is none
  expect between(urn, 24 * drops_in_a_cup, 30 * drops_in_a_cup) is none
}
