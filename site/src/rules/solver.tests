import random
import ./choice { Choice }
import ./collection { urn_count }
import ./potter { PileSize, Seed }
import ./puzzle { Pattern, Puzzle }

// Pours a cup at a time into a column of cups, with none of the code in pouring.stet.
fn wins_by_the_cup(urn: [Ring], jugs: [Cups]) -> Bool {
  var is_line_over_cup = List<Bool>()
  for ring in urn {
    for cup in 1..=ring.cups { is_line_over_cup.push(ring.line == some(cup)) }
  }

  var poured = 0
  for cups in jugs {
    poured += cups
    if poured > is_line_over_cup.size or not is_line_over_cup[poured - 1] { return false }
  }

  true
}

// Tries every stack whose rims join, however hopeless it is.
fn try_everything(urn: [Ring], shelf: [Ring], jugs: [Cups], edit found: Set<List<Ring>>) {
  if wins_by_the_cup(urn, jugs) {
    found.add(urn)
    return
  }

  for at, lying in shelf {
    for ring in [lying, lying.flipped()] {
      if urn.last() is some(top) and top.shape.top != ring.shape.bottom { continue }
      try_everything(urn + [ring], shelf[..at] + shelf[at + 1..], jugs, edit found)
    }
  }
}

fn every_win(puzzle: Puzzle) -> Set<List<Ring>> {
  var found = Set<List<Ring>>()
  try_everything([], puzzle.pile, puzzle.jugs, edit found)
  found
}

// A large pile can have millions of stacks. So this gives up on one once a jug has missed inside
// it, which no ring on top can mend.
fn try_until_a_miss(urn: [Ring], shelf: [Ring], jugs: [Cups], edit found: Set<List<Ring>>) {
  var held = 0, poured = 0
  for cups in jugs {
    poured += cups
    if poured <= urn.sum(ring => ring.cups) { held += 1 }
  }

  if not wins_by_the_cup(urn, jugs[..held]) { return }
  if held == jugs.size {
    found.add(urn)
    return
  }

  for at, lying in shelf {
    for ring in [lying, lying.flipped()] {
      if urn.last() is some(top) and top.shape.top != ring.shape.bottom { continue }
      try_until_a_miss(urn + [ring], shelf[..at] + shelf[at + 1..], jugs, edit found)
    }
  }
}

fn expect_the_solver_to_find(expected: Set<List<Ring>>, puzzle: Puzzle) {
  found = winning_urns(Bench(puzzle.pile), puzzle.jugs)
  expect found.size == expected.size and Set.of(found) == expected

  // Otherwise a player could have found "4 of the 3 ways", or never find them all.
  expect count_ways(found) == found.size
}

test "the solver finds the same urns as trying every stack does" {
  set_time_limit(120s)
  puzzle = collection.numbered(each(1..=urn_count))
  expect_the_solver_to_find(every_win(puzzle), puzzle)
}

test "it finds the same urns in small and medium fresh piles" {
  set_time_limit(120s)
  puzzle = potter.throw(each(PileSize.small, PileSize.medium), each(0..40), "A pile")
  expect_the_solver_to_find(every_win(puzzle), puzzle)
}

test "it finds every urn that no jug misses in, at any size" (size: PileSize, seed: Seed) {
  set_time_limit(120s)
  puzzle = potter.throw(size, seed, "A pile")
  var expected = Set<List<Ring>>()
  try_until_a_miss([], puzzle.pile, puzzle.jugs, edit expected)
  expect_the_solver_to_find(expected, puzzle)
  expect 1 <= expected.size <= 3
}

// With two rims and three capacities, this has twins, rings that are the same either way up, and
// many ways to win. The potter would throw most such piles back.
fn crowded_puzzle(seed: Int) -> Puzzle {
  var rng = random.new(seed)
  loop {
    rims = List.filled_by(6, _ => rng.between(3, 4))
    design = List.filled_by(5, at => {
      cups = rng.between(2, 4)
      line: Cups? = if at == 4 or rng.chance(0.4) { rng.between(1, cups - 1) } else { none }
      Ring(rims[at], rims[at + 1], cups: cups, line: line)
    })

    spares: List<Ring> = [Ring(3, rng.between(3, 4), cups: rng.between(2, 4))]
    return Puzzle.of(Pattern { name: "A crowd", design, spares }, seed) else continue
  }
}

test "it finds the same urns in piles whose rings are much alike" (seed: Seed) {
  set_time_limit(120s)
  puzzle = crowded_puzzle(seed)
  expect_the_solver_to_find(every_win(puzzle), puzzle)
}

test "several urns can be made in more than one way" {
  counts = List.filled_by(urn_count, at => {
    puzzle = collection.numbered(at + 1)
    winning_urns(Bench(puzzle.pile), puzzle.jugs).size
  })

  expect counts == [1, 1, 1, 2, 1, 2, 1, 2, 1, 3, 2, 1]
}

// Whether the hints end in a win, with no ring of the urn flipped twice.
fn follow_hints(puzzle: Puzzle, edit bench: Bench) -> Bool {
  var flipped = Set<Int>()

  // Taking a piece apart is one hint more.
  for _ in 0..=puzzle.pile.size + 1 + Int(not bench.board.is_empty()) {
    given = hint(bench, puzzle.jugs)
    if given == :pour { return wins_by_the_cup(bench.urn(), puzzle.jugs) }
    if not follow(given, edit bench) { return false }
    if given is :flip(at) {
      if flipped.has(at) { return false }
      flipped.add(at)
    }
  }

  false
}

test "hints lead from any stack to a win" (number: collection.UrnNumber, picks: List<u8>) {
  set_time_limit(120s)
  puzzle = collection.numbered(number)
  var bench = Bench(puzzle.pile)
  for pick in picks { _ = bench.add(Int(pick) % puzzle.pile.size) }
  expect follow_hints(puzzle, edit bench)
}

// Begins with the foot of the potter's urn, since few stacks that are picked blindly are any good.
fn half_built(puzzle: Puzzle, right: u8, picks: [u8]) -> Bench {
  var bench = Bench.rebuilt(puzzle.pile, puzzle.design[..Int(right) % puzzle.design.size])
  for pick in picks {
    id = Int(pick) / 2 % puzzle.pile.size
    _ = if pick % 2 == 0 { bench.add(id) } else { bench.flip(id) }
  }

  bench
}

test "hints lead to a win in a fresh pile too" (
  size: PileSize,
  seed: Seed,
  right: u8,
  picks: List<u8>,
) {
  set_time_limit(120s)
  puzzle = potter.throw(size, seed, "A pile")
  var bench = half_built(puzzle, right, picks)
  expect follow_hints(puzzle, edit bench)
}

// Presses the flip buttons of the urn's rings in every combination. Each that leaves a win, or the
// foot of one, is listed as the places that it flipped.
fn flips_that_can_win(bench: Bench, jugs: [Cups], wins: Set<List<Ring>>) -> List<List<Int>> {
  var tries: List<(Bench, List<Int>)> = [(bench, [])]
  for at, id in bench.stack {
    for (earlier, places) in copy tries {
      var flipped = earlier
      if flipped.flip(id) { tries.push((flipped, places + [at])) }
    }
  }

  var found = List<List<Int>>()
  for (tried, places) in tries {
    urn = tried.urn()
    if wins_by_the_cup(urn, jugs) or wins.any(win => win.starts_with(urn)) { found.push(places) }
  }

  found
}

// Checks the hint against its four rules, in their order. `wins` is every win of the pile.
fn expect_the_right_hint(bench: Bench, jugs: [Cups], wins: Set<List<Ring>>) {
  (urn, given) = (bench.urn(), hint(bench, jugs))
  fewest =
    flips_that_can_win(bench, jugs, wins).min_by(places => (places.size, places.first() else 0))
  if wins_by_the_cup(urn, jugs) {
    expect given == :pour
  } else if fewest is some([]) {
    expect given is :add(ring) and wins.any(win => win.starts_with(urn + [ring]))
  } else if fewest is some(places) {
    expect given == :flip(places[0])
  } else {
    var foot = bench
    while flips_that_can_win(foot, jugs, wins).is_empty() { foot.cut_down_to(foot.stack.size - 1) }
    expect given == :cut_down_to(foot.stack.size)
  }
}

test "a hint is the one that trying every flip gives, in piles whose rings are much alike" (
  seed: Seed,
  right: u8,
  picks: List<u8>,
) {
  set_time_limit(120s)
  puzzle = crowded_puzzle(seed)
  expect_the_right_hint(half_built(puzzle, right, picks), puzzle.jugs, every_win(puzzle))
}

// Tries the urn, and every taller one that can be stacked on it.
fn expect_right_hints_above(bench: Bench, jugs: [Cups], wins: Set<List<Ring>>) {
  expect_the_right_hint(bench, jugs, wins)
  for id, lying in bench.rings {
    if bench.stack.has(id) { continue }
    for ring in Set.of([lying, lying.flipped()]) {
      var taller = bench
      if taller.add_like(ring) { expect_right_hints_above(taller, jugs, wins) }
    }
  }
}

test "it's the one that trying every flip gives for every stack of the first eight piles" {
  set_time_limit(120s)
  puzzle = collection.numbered(each(1..=8))
  expect_right_hints_above(Bench(puzzle.pile), puzzle.jugs, every_win(puzzle))
}

test "hints only flip a winning urn whose rings have been flipped, and a spare on top stays" (
  size: PileSize,
  seed: Seed,
  turned: [Bool; 9],
) {
  set_time_limit(120s)
  puzzle = potter.throw(size, seed, "A pile")
  var bench = Bench.rebuilt(puzzle.pile, puzzle.design)
  for id in 0..puzzle.pile.size { _ = bench.add(id) }
  won = copy bench
  for at in 0..puzzle.design.size {
    if turned[at] { _ = bench.flip(bench.stack[at]) }
  }

  expect follow_hints(puzzle, edit bench) and bench == won
}

test "a hint takes off only the rings that are in the way" {
  beaker = collection.numbered(1)
  skips_the_middle = Bench.rebuilt(beaker.pile, [beaker.design[0], beaker.design[2]])
  expect hint(skips_the_middle, beaker.jugs) == :cut_down_to(1)
}

test "a plain ring on top isn't another way to win" {
  design = collection.numbered(1).design
  expect count_ways([design, design + [Ring(5, 5, cups: 9)]]) == 1
  expect count_ways([design, [Ring(3, 3, cups: 5, line: 4)]]) == 2
}

// The benches that Turn over and the piece's flip buttons can make of this one, and then put on.
fn ways_to_put_on(bench: Bench) -> List<Bench> {
  var turned = bench
  turned.turn_over()
  var tries: List<Bench> = [bench, turned]
  for id in bench.board {
    for earlier in copy tries {
      var flipped = earlier
      if flipped.flip(id) and not tries.has(flipped) { tries.push(flipped) }
    }
  }

  tries.filter_map(tried => {
    var taller = tried
    if taller.put_on() { some(taller) } else { none }
  })
}

// Whether a player can win by adding shelf rings, and perhaps putting the piece on. This goes by
// the rings' ids, so it can tell twins apart.
fn can_win_with_it_whole(bench: Bench, jugs: [Cups], wins: Set<List<Ring>>) -> Bool {
  urn = bench.urn()
  if wins_by_the_cup(urn, jugs) { return true }
  if not wins.any(win => win.starts_with(urn)) { return false }
  var moves = ways_to_put_on(bench)
  for id in 0..bench.rings.size {
    if not bench.is_on_shelf(id) { continue }
    for is_flipped in [false, true] {
      var taller = bench
      if is_flipped { _ = taller.flip(id) }
      if taller.add(id) { moves.push(taller) }
    }
  }

  moves.any(next => can_win_with_it_whole(next, jugs, wins))
}

// Checks the hint for a bench with a piece against its three rules, and then makes its move.
fn expect_the_right_hint_with_a_piece(bench: Bench, jugs: [Cups], wins: Set<List<Ring>>) {
  var cleared = bench, after = bench
  cleared.clear_board()
  (given, usual) = (hint(bench, jugs), hint(cleared, jugs))
  expect follow(given, edit after)
  good = ways_to_put_on(bench).filter(next => can_win_with_it_whole(next, jugs, wins))
  if usual is not :add(_) {
    expect given == usual and after.board == bench.board and after.piece() == bench.piece()
  } else if not good.is_empty() {
    expect given is :put_on(_) and good.has(after)

    // If pressing Put on can win, the hint does just that.
    var pressed = bench
    if pressed.put_on() and good.has(pressed) { expect after == pressed }
  } else if can_win_with_it_whole(bench, jugs, wins) {
    expect given is :add(_) and after.board == bench.board and after.piece() == bench.piece()
    expect can_win_with_it_whole(after, jugs, wins)
  } else {
    expect given == :take_apart and after == cleared
  }
}

// Tries the piece, and every longer one that can be made of it.
fn expect_right_hints_for_pieces(bench: Bench, jugs: [Cups], wins: Set<List<Ring>>) {
  if not bench.board.is_empty() { expect_the_right_hint_with_a_piece(bench, jugs, wins) }
  for id, lying in bench.rings {
    if not bench.is_on_shelf(id) { continue }
    for ring in Set.of([lying, lying.flipped()]) {
      var longer = bench
      if ring != lying { _ = longer.flip(id) }
      if longer.lift(id) and longer.rings[id] == ring {
        expect_right_hints_for_pieces(longer, jugs, wins)
      }
    }
  }
}

test "a hint is the one that trying every move gives, for every piece beside each foot of a win" {
  set_time_limit(120s)
  puzzle = each(collection.numbered(each(1..=7)), crowded_puzzle(each(0..6)))
  wins = every_win(puzzle)
  for height in 0..=puzzle.design.size {
    bench = Bench.rebuilt(puzzle.pile, puzzle.design[..height])
    expect_right_hints_for_pieces(bench, puzzle.jugs, wins)
  }
}

type Move = add(u8) | flip(u8) | lift(u8) | turn_over | cut_down_to(u8)

// Begins by lifting a stretch of the potter's urn, since few pieces that are picked blindly are any
// good.
fn with_a_piece(puzzle: Puzzle, places: [u8; 3], moves: [Move]) -> Bench {
  [kept, from, to] = places.map(at => Int(at) % puzzle.design.size).sorted() else panic("three")
  var bench = Bench.rebuilt(puzzle.pile, puzzle.design[..=to])
  _ = bench.lift(bench.stack[from])
  bench.cut_down_to(kept)
  for move in moves {
    match move {
      :add(pick) => _ = bench.add(Int(pick) % puzzle.pile.size)
      :flip(pick) => _ = bench.flip(Int(pick) % puzzle.pile.size)
      :lift(pick) => _ = bench.lift(Int(pick) % puzzle.pile.size)
      :turn_over => bench.turn_over()
      :cut_down_to(count) => bench.cut_down_to(Int(count) % puzzle.pile.size)
    }
  }

  bench
}

test "with any piece, each hint is the one that trying every move gives, and they end in a win" (
  chosen: Choice,
  is_crowded: Bool,
  seed: Seed,
  places: [u8; 3],
  moves: List<Move>,
) {
  set_time_limit(120s)
  puzzle = if is_crowded { crowded_puzzle(seed) } else { chosen.puzzle() }
  var wins = Set<List<Ring>>()
  try_until_a_miss([], puzzle.pile, puzzle.jugs, edit wins)

  var bench = with_a_piece(puzzle, places, moves), followed = copy bench
  expect follow_hints(puzzle, edit followed)
  while not bench.board.is_empty() and not wins_by_the_cup(bench.urn(), puzzle.jugs) {
    expect_the_right_hint_with_a_piece(bench, puzzle.jugs, wins)
    _ = follow(hint(bench, puzzle.jugs), edit bench)
  }
}

test "a piece goes on whole, though its top ring is a spare that's over the last line" {
  gourd = collection.numbered(5)
  rest = [gourd.design[4], Ring(3, 4, cups: 4)]
  var bench = Bench.rebuilt(gourd.pile, gourd.design[..4])
  bench.lay_piece(rest)
  expect hint(bench, gourd.jugs) == :put_on(rest)
}
