import ./ring { Ring }

const flare = Ring(2, 4, cups: 4, line: 1)
const barrel = Ring(4, 4, cups: 8, belly: 1, line: 3)
const hoop = Ring(4, 4, cups: 6, line: 3)

// The last two are twins of the first, one of them upside down.
const pile: List<Ring> = [flare, barrel, hoop, flare, flare.flipped()]

test "a link lists the urn and the piece from the bottom up, and leaves out one that's empty" {
  var bench = Bench(pile)
  expect query(:numbered(7), bench) == "?urn=7"
  expect bench.lift(1) and bench.lift(4)
  expect query(:numbered(7), bench) == "?urn=7&board=5f-2"
  expect bench.add(3) and bench.add(0)
  expect query(:fresh(:small, 30), bench) == "?urn=small-30&wheel=4-1f&board=5f-2"
  bench.clear_board()
  expect query(:numbered(7), bench) == "?urn=7&wheel=4-1f"
}

test "a ring that's the same either way up is written without an f" {
  var bench = Bench(pile)
  expect bench.flip(1) and bench.flip(2) and bench.add(1) and bench.add(2)
  expect query(:numbered(7), bench) == "?urn=7&wheel=2f-3"
}
