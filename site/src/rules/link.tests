import ./ring { Ring }

const flare = Ring(2, 4, cups: 4, line: 1)
const barrel = Ring(4, 4, cups: 8, belly: 1, line: 3)
const hoop = Ring(4, 4, cups: 6, line: 3)

// The last two are twins of the first, one of them upside down.
const pile: List<Ring> = [flare, barrel, hoop, flare, flare.flipped()]

test "a link lists the urn and the piece from the bottom up, and leaves out one that's empty" {
  var bench = Bench(pile)
  expect query(:numbered(7), bench) == "?urn=7"
  expect bench.lift(1) and bench.lift(4)
  expect query(:numbered(7), bench) == "?urn=7&board=5f-2"
  expect bench.add(3) and bench.add(0)
  expect query(:fresh(:small, 30), bench) == "?urn=small-30&wheel=4-1f&board=5f-2"
  bench.clear_board()
  expect query(:numbered(7), bench) == "?urn=7&wheel=4-1f"
}

test "a ring that's the same either way up is written without an f" {
  var bench = Bench(pile)
  expect bench.flip(1) and bench.flip(2) and bench.add(1) and bench.add(2)
  expect query(:numbered(7), bench) == "?urn=7&wheel=2f-3"
}

test "a link's rings are set out as it lists them, and the rest lie as the potter left them" {
  bench = bench_from(pile, "4-2f", "3f-1f") else panic("the link wasn't read")
  expect bench.stack == [3, 1] and bench.board == [2, 0]
  expect bench.rings == [flare.flipped(), barrel.flipped(), hoop, flare, flare.flipped()]
  expect bench_from(pile, "", "") == Bench(pile)
}

test "a list that's out of form, or has a number that's not on the shelf, isn't read" {
  for list in [
    "x", "f", "-", "2-", "-2", "2--3", "2,3", "2 3", " 2", "2 ", "+2", "02", "2.0", "2F", "2ff",
    "f2", "2f3", "２", "0", "0f", "6", "2-6f", "72057594037927938", "9223372036854775807",
    "-9223372036854775808", "99999999999999999999",
  ] {
    expect bench_from(pile, list, "") is none and bench_from(pile, "1", list) is none
  }
}

test "nor is one that has a ring twice, or a joint whose rims differ" {
  for list in ["2-2", "2-3-2f", "1-1f", "2-1", "1f-2", "2-3-5f"] {
    expect bench_from(pile, list, "") is none and bench_from(pile, "", list) is none
  }

  expect bench_from(pile, "1-2", each("2", "3-2f", "1f")) is none
}
