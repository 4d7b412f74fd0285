const flare = Ring(2, 4, cups: 4, line: 1)
const barrel = Ring(4, 4, cups: 8, belly: 1, line: 3)
const shoulder = Ring(3, 4, cups: 5)
const hoop = Ring(6, 6, cups: 12)
const pile: List<Ring> = [flare, barrel, shoulder, hoop]

test "a ring that only fits upside down is flipped as it goes on" {
  var bench = Bench(pile)
  expect bench.add(0) and bench.add(2)
  expect bench.urn() == [flare, Ring(4, 3, cups: 5)] and bench.mouth() == 3
}

test "a ring is refused if neither rim fits, or if it's in the urn already" {
  var bench = Bench(pile)
  expect bench.add(1)
  expect not bench.add(3) and not bench.add(1)
  expect bench.urn() == [barrel]
}

test "a ring in the urn flips only if its joints stay whole" {
  var bench = Bench.rebuilt(pile, [flare])
  expect bench.flip(0) and bench.mouth() == 2
  expect bench.flip(0) and bench.add(1)
  expect not bench.flip(0) and bench.flip(1)
  expect bench.urn() == [flare, Ring(4, 4, cups: 8, belly: 1, line: 5)]
}

test "rebuilding stops at a ring that's not in the pile, is used up or doesn't join" {
  for wrong in [Ring(4, 4, cups: 9), flare.flipped(), shoulder] {
    expect Bench.rebuilt(pile, [flare, wrong, barrel]).urn() == [flare]
  }
}

type PileId = Int where 0 <= it < 4
type Move = add(PileId) | flip(PileId) | cut(PileId)

test "whatever is done, the pile keeps its rings and the urn can be rebuilt" (moves: List<Move>) {
  var bench = Bench(pile)
  for move in moves {
    match move {
      :add(id) => _ = bench.add(id)
      :flip(id) => _ = bench.flip(id)
      :cut(count) => bench.cut_down_to(count)
    }

    for id, ring in bench.rings { expect ring == pile[id] or ring == pile[id].flipped() }
    expect Bench.rebuilt(pile, bench.urn()).urn() == bench.urn()
  }
}
