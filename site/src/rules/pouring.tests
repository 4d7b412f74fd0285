// Its lines are 3 and 13 cups up, and it holds 19.
const urn: List<Ring> = [
  Ring(3, 4, cups: 5, line: 3),
  Ring(4, 4, cups: 6),
  Ring(4, 2, cups: 6, belly: 1, line: 2),
  Ring(2, 2, cups: 2),
]

expect capacity(urn) == 19 and lines(urn) == [3, 13]

test "a level is on a line, off it, or over the top" {
  levels = [2, 3, 4, 13, 19, 20]
  expected: List<Landing> = [:off_line, :on_line, :off_line, :on_line, :off_line, :spilled]
  expect levels.map(level => landing(urn, level)) == expected
}

test "each jug is poured on top of the last, so their order matters" {
  expect wins(urn, [3, 10])
  expect first_miss(urn, [10, 3]) == 0
  expect first_miss(urn, [3, 13]) == 1
}

test "any shape that meets the lines wins" {
  expect wins([Ring(6, 6, cups: 11, line: 3), Ring(6, 2, cups: 4, line: 2)], [3, 10])
}

expect first_miss([], [3, 10]) == 0

test "the lines that are listed are the levels that a pour can end on" (rings: List<Ring>) {
  for level in 0..=capacity(rings) {
    expect lines(rings).has(level) == (landing(rings, level) == :on_line)
  }
}
