test "tags that would cover each other go on opposite sides" {
  urn: List<Ring> = [
    Ring(6, 6, cups: 12, line: 11),
    Ring(6, 6, cups: 12, line: 1),
    Ring(6, 6, cups: 12, line: 6),
  ]
  expect [0, 1, 2].map(at => is_on_left(urn, at, 1.0)) == [false, true, false]
}
