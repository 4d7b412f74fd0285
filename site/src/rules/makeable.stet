// Which urns and pieces can be made from a pile, for the claims of any module. Twins can stand in
// for each other, so the proofs here count the rings that are alike.
import ./bench { Bench }
import ./piece { is_form_of }
import ./ring { Ring }

pub spec fn can_be_stacked(pile: [Ring], urn: [Ring]) -> Bool {
  any goal: Bench { goal.pile == pile and goal.urn() == urn }
}

// Whether a player could have this urn on the wheel, and this piece on the board beside it.
pub spec fn can_be_set_out(pile: [Ring], urn: [Ring], piece: [Ring]) -> Bool {
  any goal: Bench {
    goal.pile == pile and goal.urn() == urn and goal.piece() == piece
  }
}

spec fn is_like(ring: Ring, wanted: Ring) -> Bool { ring == wanted or ring.flipped() == wanted }

pub spec fn count_like(rings: [Ring], wanted: Ring) -> Int {
  rings.count(ring => is_like(ring, wanted))
}

// Whether the pile has rings for both of these at once.
pub spec fn has_enough(pile: [Ring], urn: [Ring], rings: [Ring]) -> Bool {
  every wanted: Ring {
    count_like(urn, wanted) + count_like(rings, wanted) <= count_like(pile, wanted)
  }
}

// How many rings like this one aren't among those that are `used`.
spec fn unused(pile: [Ring], used: [Size], wanted: Ring) -> Int {
  range_list(0, pile.size).count(id => is_like(pile[id], wanted) and not used.has(id))
}

proof fn each_ring_is_used_or_unused(pile: [Ring], used: [Size], rings: [Ring], wanted: Ring) {
  require rings.size == used.size
  require every at, id in used {
    id < pile.size and is_like(pile[id], wanted) == is_like(rings[at], wanted)
  }

  require every upper in 0..used.size {
    every lower in 0..upper { used[lower] != used[upper] }
  }

  claim unused(pile, used, wanted) + count_like(rings, wanted) == count_like(pile, wanted)

  spec last = used.size - 1
  if used.size > 0 {
    each_ring_is_used_or_unused(pile, used[..last], rings[..last], wanted)
    count_differs_at(
      range_list(0, pile.size),
      used[last],
      id => is_like(pile[id], wanted) and not used.has(id),
      id => is_like(pile[id], wanted) and not used[..last].has(id),
    )
  }
}

pub proof fn the_shelf_has_the_rest(bench: Bench, wanted: Ring) {
  spec in_use = count_like(bench.urn(), wanted) + count_like(bench.piece(), wanted)
  claim in_use <= count_like(bench.pile, wanted)
  claim if in_use < count_like(bench.pile, wanted) { bench.has_on_shelf(wanted) }

  each_ring_is_used_or_unused(
    bench.pile,
    bench.stack + bench.board,
    bench.urn() + bench.piece(),
    wanted,
  )
}

// The two benches may have used different twins, so this counts the rings that are alike.
pub proof fn the_next_ring_is_on_the_shelf(goal: Bench, bench: Bench) {
  require goal.pile == bench.pile and goal.urn().starts_with(bench.urn())
  require bench.stack.size < goal.stack.size and bench.board.is_empty()

  spec wanted = goal.urn()[bench.stack.size]
  claim bench.has_on_shelf(wanted)

  // The goal has used one more such ring than the bench has, and they came from the same pile.
  the_shelf_has_the_rest(goal, wanted)
  the_shelf_has_the_rest(bench, wanted)
  prove count_like(bench.urn(), wanted) < count_like(goal.urn(), wanted)
}

pub proof fn a_piece_finds_its_next_ring(bench: Bench, rings: [Ring]) {
  require has_enough(bench.pile, bench.urn(), rings)
  require rings.starts_with(bench.piece()) and bench.board.size < rings.size

  spec wanted = rings[bench.board.size]
  claim bench.has_on_shelf(wanted)

  // The board has fewer such rings than the whole piece has, and the pile has enough for that.
  the_shelf_has_the_rest(bench, wanted)
  prove count_like(bench.piece(), wanted) < count_like(rings, wanted)
}

pub proof fn a_bench_has_enough(bench: Bench) {
  claim has_enough(bench.pile, bench.urn(), bench.piece())

  prove every wanted: Ring {
    count_like(bench.urn(), wanted) + count_like(bench.piece(), wanted)
      <= count_like(bench.pile, wanted)
  } by {
    the_shelf_has_the_rest(bench, wanted)
  }
}

// So `lay_piece` lays the whole of any piece that a player could have had beside its urn.
pub proof fn a_piece_that_was_set_out_fits(pile: [Ring], urn: [Ring], rings: [Ring]) {
  claim if can_be_set_out(pile, urn, rings) {
    has_enough(pile, urn, rings) and piece.is_joined(rings)
  }

  prove every goal: Bench { has_enough(goal.pile, goal.urn(), goal.piece()) } by {
    a_bench_has_enough(goal)
  }
}

proof fn flips_keep_the_counts(other: [Ring], rings: [Ring], wanted: Ring) {
  require piece.differs_by_flips(other, rings)
  claim count_like(other, wanted) == count_like(rings, wanted)

  if rings.size > 0 {
    flips_keep_the_counts(other[..rings.size - 1], rings[..rings.size - 1], wanted)
  }
}

pub proof fn a_form_has_the_same_rings(form: [Ring], rings: [Ring], wanted: Ring) {
  require is_form_of(form, rings)
  claim count_like(form, wanted) == count_like(rings, wanted)

  if piece.differs_by_flips(form, rings) {
    flips_keep_the_counts(form, rings, wanted)
  } else {
    flips_keep_the_counts(form, piece.turned_over(rings), wanted)
    prove count_like(piece.turned_over(rings), wanted) == count_like(rings.reversed(), wanted)
  }
}
