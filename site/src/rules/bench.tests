const flare = Ring(2, 4, cups: 4, line: 1)
const barrel = Ring(4, 4, cups: 8, belly: 1, line: 3)
const shoulder = Ring(3, 4, cups: 5)
const hoop = Ring(6, 6, cups: 12)
const pile: List<Ring> = [flare, barrel, shoulder, hoop]

test "a ring that only fits upside down is flipped as it goes on" {
  var bench = Bench(pile)
  expect bench.add(0) and bench.add(2)
  expect bench.urn() == [flare, Ring(4, 3, cups: 5)] and bench.mouth() == 3
}

test "a ring is refused if neither rim fits, or if it's in the urn already" {
  var bench = Bench(pile)
  expect bench.add(1)
  expect not bench.add(3) and not bench.add(1)
  expect bench.urn() == [barrel]
}

test "a ring in the urn flips only if its joints stay whole" {
  var bench = Bench.rebuilt(pile, [flare])
  expect bench.flip(0) and bench.mouth() == 2
  expect bench.flip(0) and bench.add(1)
  expect not bench.flip(0) and bench.flip(1)
  expect bench.urn() == [flare, Ring(4, 4, cups: 8, belly: 1, line: 5)]
}

test "what's lifted goes under the piece, turned over if it only fits that way" {
  var bench = Bench.rebuilt(pile, [flare, barrel])
  expect bench.lift(2) and bench.piece() == [shoulder]
  expect not bench.lift(0) and not bench.lift(2) and bench.urn() == [flare, barrel]

  bench.turn_over()
  expect bench.lift(0) and bench.urn().is_empty()
  expect bench.piece() == [flare, barrel, shoulder.flipped()]

  bench = Bench.rebuilt(pile, [barrel, flare.flipped()])
  expect bench.flip(2) and bench.lift(2) and bench.lift(1) and bench.board == [0, 1, 2]
  expect bench.piece() == [flare, barrel.flipped(), shoulder.flipped()]
}

test "the piece is put on as it stands, or turned over, or not at all" {
  var bench = Bench(pile)
  expect not bench.put_on() and bench.lift(1) and bench.lift(0) and not bench.add(1)
  expect bench.add(3) and not bench.put_on() and bench.piece() == [flare, barrel]

  bench.cut_down_to(0)
  if each(false, true) {
    expect bench.put_on() and bench.urn() == [flare, barrel]
  } else {
    expect bench.add(2) and bench.put_on()
    expect bench.urn() == [shoulder, barrel.flipped(), flare.flipped()]
  }

  expect bench.board.is_empty()
}

test "a ring in the piece flips only if its joints stay whole" {
  var bench = Bench(pile)
  expect bench.lift(0) and bench.flip(0) and bench.lift(1)
  expect not bench.flip(0) and bench.flip(1)
  expect bench.piece() == [barrel.flipped(), flare.flipped()]
  bench.return_lowest(1)
  expect bench.board == [0] and bench.is_on_shelf(1) and bench.flip(0)
}

type PileId = Int where 0 <= it < 4
type Move = add(PileId) | flip(PileId) | cut(PileId) | lift(PileId) | turn_over | put_on | put_back

test "whatever is done, the pile keeps its rings and the bench can be rebuilt" (moves: List<Move>) {
  var bench = Bench(pile)
  for move in moves {
    match move {
      :add(id) => _ = bench.add(id)
      :flip(id) => _ = bench.flip(id)
      :cut(count) => bench.cut_down_to(count)
      :lift(id) => _ = bench.lift(id)
      :turn_over => bench.turn_over()
      :put_on => _ = bench.put_on()
      :put_back => bench.return_lowest(min(1, bench.board.size))
    }

    expect Set.of(bench.stack + bench.board).size == bench.stack.size + bench.board.size

    for id, ring in bench.rings { expect ring == pile[id] or ring == pile[id].flipped() }
    var again = Bench.rebuilt(pile, bench.urn())
    again.lay_piece(bench.piece())
    expect again.urn() == bench.urn() and again.piece() == bench.piece()
  }
}
