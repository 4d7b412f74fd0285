// Sets out a bench that wasn't made move by move: a saved urn or piece from its rings, and a link's
// from their places on the shelf.
part of bench

// Stacks as much of `urn` as the pile allows. It may have been saved, so it isn't trusted.
pub fn Bench.rebuilt(pile: [Ring], urn: [Ring]) -> Bench {
  claim result.pile == pile and urn.starts_with(result.urn()) and result.board.is_empty()

  // Any urn that a player could have stacked comes back whole, and so does any foot of one.
  claim every goal: Bench {
    if goal.pile == pile and goal.urn().starts_with(urn) { result.urn() == urn }
  }

  var bench = Bench(pile)
  for at, ring in urn {
    invariant bench.pile == pile and bench.urn() == urn[..at] and bench.board.is_empty()

    // If some bench holds the whole urn, its next ring can't have been used up.
    prove every goal: Bench {
      if goal.pile == pile and goal.urn().starts_with(urn) { bench.has_on_shelf(ring) }
    } by {
      makeable.the_next_ring_is_on_the_shelf(goal, bench)
    }

    if not bench.add_like(ring) { break }
  }

  bench
}

// Lays as much of `wanted` on the empty board as the shelf allows. It isn't trusted either.
pub fn Bench.lay_piece(edit self, wanted: [Ring]) {
  require @board.is_empty()
  claim @pile == old @pile and @urn() == old @urn() and wanted.starts_with(@piece())
  claim if makeable.has_enough(@pile, @urn(), wanted) and piece.is_joined(wanted) {
    @piece() == wanted
  }

  for at, ring in wanted {
    invariant @pile == old @pile and @urn() == old @urn() and @piece() == wanted[..at]

    prove if makeable.has_enough(@pile, @urn(), wanted) { @has_on_shelf(ring) } by {
      makeable.a_piece_finds_its_next_ring(self, wanted)
    }

    id = @find_on_shelf(ring) else return
    if @board.last() is some(top) and @rings[top].shape.top != ring.shape.bottom { return }
    @rings[id] = ring
    @board.push(id)
  }
}

// A bench with just these rings in the urn and the piece, and just those in `flipped` upside down.
// Returns none if one isn't in the pile, is used twice or doesn't join.
pub fn Bench.set_out(pile: [Ring], stack: [RingId], board: [RingId], flipped: [RingId]) -> Bench? {
  claim if result is some(bench) {
    bench.pile == pile
      and bench.stack == stack
      and bench.board == board
      and every id, ring in pile {
        bench.rings[id] == if flipped.has(id) { ring.flipped() } else { ring }
      }
  }

  // Nothing that a player could have made is refused.
  claim every made: Bench {
    if made.pile == pile
        and made.stack == stack
        and made.board == board
        and every id in stack + board { flipped.has(id) == (made.rings[id] != pile[id]) } {
      result is not none
    }
  }

  used = stack + board
  for at, id in used {
    invariant every upper in 0..at {
      used[upper] < pile.size and every lower in 0..upper { used[lower] != used[upper] }
    }

    if id >= pile.size or used[..at].has(id) { return none }
  }

  rings = with_flipped(pile, flipped)
  if has_a_broken_joint(rings, stack) or has_a_broken_joint(rings, board) { return none }
  Bench { pile, rings, stack, board }
}

fn has_a_broken_joint(rings: [Ring], ids: [RingId]) -> Bool {
  for at in 1..ids.size {
    if rings[ids[at - 1]].shape.top != rings[ids[at]].shape.bottom { return true }
  }

  false
}
