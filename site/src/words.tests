test "a miss isn't measured from a line that an earlier jug met" {
  urn: List<Ring> = [Ring(6, 6, cups: 18, line: 4)]
  expect miss(urn, [4, 10], 1) == "The wine jug stopped at 14 cups, with no line to meet."
}

expect in_a_list([4]) == "4" and in_a_list([4, 9, 20]) == "4, 9 and 20"
