// The ways to win, as the claims of the solver and its hints speak of them, and the three facts
// that their proofs rest on: the solver never gives up on the foot of a winning urn, a ring's line
// shows whether it has to be flipped, and a piece over the last line isn't needed.
import ./bench { Bench }
import ./every_line
import ./makeable { can_be_set_out, count_like, has_enough }
import ./piece { is_form_of }
import ./pouring { has_line_at, wins }
import ./ring { Cups, Ring }

// Whether `goal` is a win that a player could stack from this pile, with `foot` as its lowest
// rings.
pub spec fn is_win_from(goal: Bench, pile: [Ring], foot: [Ring], jugs: [Cups]) -> Bool {
  goal.pile == pile and goal.urn().starts_with(foot) and wins(goal.urn(), jugs)
}

pub spec fn can_win_from(pile: [Ring], foot: [Ring], jugs: [Cups]) -> Bool {
  any goal: Bench { is_win_from(goal, pile, foot, jugs) }
}

// Whether `urn` begins with `foot`, once some of the foot's rings have been flipped where they
// stand. A flip leaves a ring's joints whole if it has none, or if its rims are equal.
pub spec fn begins_with_flipped(urn: [Ring], foot: [Ring]) -> Bool {
  foot.size <= urn.size and every at, ring in foot {
    urn[at] == ring
      or urn[at] == ring.flipped() and (foot.size == 1 or ring.shape.bottom == ring.shape.top)
  }
}

// Such a win may need no flips at all.
pub spec fn is_win_by_flips(goal: Bench, pile: [Ring], foot: [Ring], jugs: [Cups]) -> Bool {
  goal.pile == pile and begins_with_flipped(goal.urn(), foot) and wins(goal.urn(), jugs)
}

pub spec fn can_win_by_flips(pile: [Ring], foot: [Ring], jugs: [Cups]) -> Bool {
  any goal: Bench { is_win_by_flips(goal, pile, foot, jugs) }
}

pub spec fn needs_a_flip(goal: Bench, bench: Bench, jugs: [Cups]) -> Bool {
  has_a_line_for_each_jug(bench.pile, jugs)
    and is_win_by_flips(goal, bench.pile, bench.urn(), jugs)
    and not goal.urn().starts_with(bench.urn())
}

// The ring's own button would flip it, and the urn could then still win.
pub spec fn is_safe_flip(bench: Bench, at: Int, jugs: [Cups]) -> Bool {
  0 <= at < bench.stack.size
    and bench.can_flip(bench.stack[at])
    and can_win_by_flips(bench.pile, bench.urn().with_item_at(at, bench.urn()[at].flipped()), jugs)
}

// Whether the urn has these rings still joined, with the lowest at place `at`.
pub spec fn has_piece_at(urn: [Ring], rings: [Ring], at: Int) -> Bool {
  0 <= at <= urn.size - rings.size and is_form_of(urn[at..at + rings.size], rings)
}

// Whether a win from the bench's urn needs none of the piece's rings, or has them all still joined.
pub spec fn keeps_the_piece(goal: Bench, bench: Bench, jugs: [Cups]) -> Bool {
  is_win_from(goal, bench.pile, bench.urn(), jugs)
    and (can_be_set_out(bench.pile, goal.urn(), bench.piece())
      or any at in bench.stack.size..goal.stack.size {
        has_piece_at(goal.urn(), bench.piece(), at)
      })
}

pub spec fn first_differs_at(urn: [Ring], other: [Ring], at: Int) -> Bool {
  urn[at] != other[at] and every lower in 0..at { urn[lower] == other[lower] }
}

pub spec fn has_no_repeats(urns: [List<Ring>]) -> Bool {
  every at, urn in urns {
    every other_at, other in urns { at == other_at or not urn.starts_with(other) }
  }
}

// Every puzzle does.
pub spec fn has_a_line_for_each_jug(pile: [Ring], jugs: [Cups]) -> Bool {
  pile.count(ring => ring.is_painted()) == jugs.size
}

pub spec fn is_stop(jugs: [Cups], level: Int) -> Bool {
  any jug in 0..jugs.size { jugs[..jug + 1].sum(cups => Int(cups)) == level }
}

// There's a line wherever a pour ends inside this urn, and nowhere else.
pub spec fn has_just_the_right_lines(urn: [Ring], jugs: [Cups]) -> Bool {
  every level: Int {
    has_line_at(urn, level) == (is_stop(jugs, level) and level <= urn.sum(ring => ring.cups))
  }
}

proof fn a_foot_keeps_its_lines(urn: [Ring], count: Int, level: Int) {
  require 0 <= count <= urn.size
  claim has_line_at(urn[..count], level)
    == (has_line_at(urn, level) and level <= urn[..count].sum(ring => ring.cups))
}

proof fn a_win_has_lines_only_at_its_stops(goal: Bench, jugs: [Cups], level: Int) {
  require has_a_line_for_each_jug(goal.pile, jugs), wins(goal.urn(), jugs)
  claim has_line_at(goal.urn(), level) == is_stop(jugs, level)

  every_line.a_win_meets_every_line(goal, jugs)
}

pub proof fn the_foot_of_a_win_has_the_right_lines(goal: Bench, bench: Bench, jugs: [Cups]) {
  require has_a_line_for_each_jug(bench.pile, jugs)
  require is_win_from(goal, bench.pile, bench.urn(), jugs)
  claim has_just_the_right_lines(bench.urn(), jugs)

  prove every level: Int {
    has_line_at(bench.urn(), level)
      == (is_stop(jugs, level) and level <= bench.urn().sum(ring => ring.cups))
  } by {
    a_foot_keeps_its_lines(goal.urn(), bench.stack.size, level)
    a_win_has_lines_only_at_its_stops(goal, jugs, level)
  }
}

proof fn flips_keep_the_levels(urn: [Ring], other: [Ring], count: Int) {
  require 0 <= count <= urn.size and count <= other.size
  require every at in 0..count { urn[at].cups == other[at].cups }
  claim urn[..count].sum(ring => ring.cups) == other[..count].sum(ring => ring.cups)

  if count > 0 { flips_keep_the_levels(urn, other, count - 1) }
}

pub proof fn a_win_flips_just_the_stray_lines(goal: Bench, foot: [Ring], jugs: [Cups], at: Int) {
  require has_a_line_for_each_jug(goal.pile, jugs), is_win_by_flips(goal, goal.pile, foot, jugs)
  require 0 <= at < foot.size
  claim if foot.size > 1 {
    (goal.urn()[at] != foot[at])
      == (foot[at].line is some(line)
        and not is_stop(jugs, foot[..at].sum(ring => ring.cups) + line))
  }

  flips_keep_the_levels(goal.urn(), foot, at)
  if foot[at].line is some(line) {
    a_win_has_lines_only_at_its_stops(goal, jugs, foot[..at].sum(ring => ring.cups) + line)
  }
}

proof fn a_piece_over_the_foot_is_spare(goal: Bench, foot: [Ring], rings: [Ring], at: Int) {
  require goal.urn().starts_with(foot) and foot.size <= at and has_piece_at(goal.urn(), rings, at)
  claim has_enough(goal.pile, foot, rings)

  // The foot and the piece are different stretches of one urn.
  spec form = goal.urn()[at..at + rings.size]
  prove goal.urn() == foot + goal.urn()[foot.size..at] + form + goal.urn()[at + rings.size..]
  prove every wanted: Ring {
    count_like(foot, wanted) + count_like(rings, wanted) <= count_like(goal.pile, wanted)
  } by {
    makeable.the_shelf_has_the_rest(goal, wanted)
    makeable.a_form_has_the_same_rings(form, rings, wanted)
  }
}

// If a win keeps the piece, any foot of it either has the piece's lowest ring, or can do without
// all of them.
pub proof fn a_kept_piece_is_inside_or_spare(
  goal: Bench,
  bench: Bench,
  foot: [Ring],
  jugs: [Cups],
) {
  require keeps_the_piece(goal, bench, jugs) and goal.urn().starts_with(foot)
  claim has_enough(bench.pile, foot, bench.piece())
    or any at in bench.stack.size..foot.size { has_piece_at(goal.urn(), bench.piece(), at) }

  prove every other: Bench { has_enough(other.pile, other.urn(), other.piece()) } by {
    makeable.a_bench_has_enough(other)
  }

  prove every wanted: Ring { count_like(foot, wanted) <= count_like(goal.urn(), wanted) }
  prove every at in foot.size..goal.stack.size {
    if has_piece_at(goal.urn(), bench.piece(), at) { has_enough(bench.pile, foot, bench.piece()) }
  } by {
    a_piece_over_the_foot_is_spare(goal, foot, bench.piece(), at)
  }
}
