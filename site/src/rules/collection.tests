import ./bench { Bench }
import ./pouring

test "each urn can be built from its pile, and wins" {
  puzzle = numbered(each(1..=urn_count))
  urn = Bench.rebuilt(puzzle.pile, puzzle.design).urn()
  expect urn == puzzle.design and pouring.wins(urn, puzzle.jugs)
}

test "no urn is won by stacking its pile in the order that it lies" {
  puzzle = numbered(each(1..=urn_count))
  var bench = Bench(puzzle.pile)
  for id in 0..puzzle.pile.size { _ = bench.add(id) }
  expect not pouring.wins(bench.urn(), puzzle.jugs)
}

expect patterns.size == urn_count
