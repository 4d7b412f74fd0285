import ./collection { urn_count }
import ./puzzle { Puzzle }

// Pours a cup at a time into a column of cups, with none of the code in pouring.stet.
fn wins_by_the_cup(urn: [Ring], jugs: [Cups]) -> Bool {
  var is_line_over_cup = List<Bool>()
  for ring in urn {
    for cup in 1..=ring.cups { is_line_over_cup.push(ring.line == some(cup)) }
  }

  var poured = 0
  for cups in jugs {
    poured += cups
    if poured > is_line_over_cup.size or not is_line_over_cup[poured - 1] { return false }
  }

  true
}

// Tries every stack whose rims join, however hopeless it is.
fn try_everything(urn: [Ring], shelf: [Ring], jugs: [Cups], edit found: Set<List<Ring>>) {
  if wins_by_the_cup(urn, jugs) {
    found.add(urn)
    return
  }

  for at, lying in shelf {
    for ring in [lying, lying.flipped()] {
      if urn.last() is some(top) and top.shape.top != ring.shape.bottom { continue }
      try_everything(urn + [ring], shelf[..at] + shelf[at + 1..], jugs, edit found)
    }
  }
}

test "the solver finds the same urns as trying every stack does" {
  set_time_limit(120s)
  puzzle = collection.numbered(each(1..=urn_count))
  var expected = Set<List<Ring>>()
  try_everything([], puzzle.pile, puzzle.jugs, edit expected)

  found = winning_urns(Bench(puzzle.pile), puzzle.jugs)
  expect found.size == expected.size and found.all(urn => expected.has(urn))
}

test "several urns can be made in more than one way" {
  ways = List.filled_by(urn_count, at => {
    puzzle = collection.numbered(at + 1)
    winning_urns(Bench(puzzle.pile), puzzle.jugs).size
  })

  expect ways == [1, 1, 1, 2, 1, 2, 1, 2, 1, 3, 2, 1]
}

fn follow_hints(puzzle: Puzzle, edit bench: Bench) -> Bool {
  for _ in 0..=puzzle.pile.size + 1 {
    match hint(bench, puzzle.jugs) {
      :pour => return wins_by_the_cup(bench.urn(), puzzle.jugs)
      :add(ring) => if not bench.add_like(ring) { return false }
      :cut_down_to(count) => bench.cut_down_to(count)
    }
  }

  false
}

test "hints lead from any stack to a win" (number: collection.UrnNumber, picks: List<u8>) {
  set_time_limit(120s)
  puzzle = collection.numbered(number)
  var bench = Bench(puzzle.pile)
  for pick in picks { _ = bench.add(Int(pick) % puzzle.pile.size) }
  expect follow_hints(puzzle, edit bench)
}

test "a hint takes off only the rings that are in the way" {
  beaker = collection.numbered(1)
  skips_the_middle = Bench.rebuilt(beaker.pile, [beaker.design[0], beaker.design[2]])
  expect hint(skips_the_middle, beaker.jugs) == :cut_down_to(1)
}

test "a plain ring on top isn't another way to win" {
  design = collection.numbered(1).design
  expect count_ways([design, design + [Ring(5, 5, cups: 9)]]) == 1
  expect count_ways([design, [Ring(3, 3, cups: 5, line: 4)]]) == 2
}
