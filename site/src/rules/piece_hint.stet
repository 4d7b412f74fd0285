// What a hint does in place of adding any ring, when there's a piece on the board.
import ./bench { Bench }
import ./makeable
import ./piece { is_form_of }
import ./pouring
import ./ring { Cups, Ring }
import ./solver { Hint }
import ./ways { can_win_from, has_a_line_for_each_jug, has_piece_at, is_win_from, keeps_the_piece }

pub fn hint(bench: Bench, jugs: [Cups]) -> Hint {
  proved require not pouring.wins(bench.urn(), jugs)
  claim match result {
    :put_on(form) =>
      is_form_of(form, bench.piece()) and can_win_from(bench.pile, bench.urn() + form, jugs)
    :add(ring) => any goal: Bench {
      keeps_the_piece(goal, bench, jugs) and goal.urn().starts_with(bench.urn() + [ring])
    }
    else => result == :take_apart
  }

  // If a win has the piece next, it goes on, and unchanged if that can win. It's taken apart only
  // if no win keeps it.
  claim if has_a_line_for_each_jug(bench.pile, jugs) {
    every goal: Bench {
      if is_win_from(goal, bench.pile, bench.urn(), jugs)
          and has_piece_at(goal.urn(), bench.piece(), bench.stack.size) {
        result is :put_on(form)
          and (form == bench.piece() or not stands_at(goal.urn(), bench.piece(), bench.stack.size))
      }
    }
  }

  claim if result == :take_apart and has_a_line_for_each_jug(bench.pile, jugs) {
    every goal: Bench { not keeps_the_piece(goal, bench, jugs) }
  }

  if form_to_follow(bench.urn(), bench, jugs) is some(form) { return :put_on(form) }

  var cleared = bench
  cleared.clear_board()
  for win in solver.winning_urns(cleared, jugs) {
    if can_keep_the_piece(win, bench, jugs) { return :add(win[bench.stack.size]) }
  }

  :take_apart
}

// Whether the urn has the piece there just as it is.
spec fn stands_at(urn: [Ring], rings: [Ring], at: Int) -> Bool {
  at + rings.size <= urn.size and urn[at..at + rings.size] == rings
}

// Whether this win can do without the piece, or can take it whole after its next ring or a later
// one.
fn can_keep_the_piece(win: [Ring], bench: Bench, jugs: [Cups]) -> Bool {
  proved require makeable.can_be_stacked(bench.pile, win) and pouring.wins(win, jugs)
  proved require win.starts_with(bench.urn()) and win.size > bench.stack.size
  claim if result {
    any goal: Bench {
      keeps_the_piece(goal, bench, jugs)
        and goal.urn().starts_with(bench.urn() + [win[bench.stack.size]])
    }
  }

  claim every goal: Bench {
    if has_a_line_for_each_jug(bench.pile, jugs)
        and keeps_the_piece(goal, bench, jugs)
        and goal.urn().starts_with(win) {
      result or has_piece_at(goal.urn(), bench.piece(), bench.stack.size)
    }
  }

  var beside = Bench.rebuilt(bench.pile, win)
  beside.lay_piece(bench.piece())
  if beside.piece() == bench.piece() { return true }

  // So any win that begins with this one, and keeps the piece, has it under the last line.
  prove not makeable.has_enough(bench.pile, win, bench.piece())
  prove every goal: Bench {
    if keeps_the_piece(goal, bench, jugs) and goal.urn().starts_with(win) {
      any at in bench.stack.size..win.size { has_piece_at(goal.urn(), bench.piece(), at) }
    }
  } by {
    ways.a_kept_piece_is_inside_or_spare(goal, bench, win, jugs)
  }

  for at in bench.stack.size + 1..win.size {
    invariant every goal: Bench {
      if has_a_line_for_each_jug(bench.pile, jugs) and is_win_from(goal, bench.pile, win, jugs) {
        every tried in bench.stack.size + 1..at {
          not has_piece_at(goal.urn(), bench.piece(), tried)
        }
      }
    }

    if form_to_follow(win[..at], bench, jugs) is some(form) {
      prove every goal: Bench {
        if is_win_from(goal, bench.pile, win[..at] + form, jugs) {
          has_piece_at(goal.urn(), bench.piece(), at)
            and keeps_the_piece(goal, bench, jugs)
            and goal.urn().starts_with(bench.urn() + [win[bench.stack.size]])
        }
      }

      return true
    }
  }

  false
}

// The first form of the piece that can go on top of `foot`, and then win. It may reach over the
// last line, so it isn't enough to look for it in the winning urns.
fn form_to_follow(foot: [Ring], bench: Bench, jugs: [Cups]) -> List<Ring>? {
  claim if result is some(form) {
    is_form_of(form, bench.piece()) and can_win_from(bench.pile, foot + form, jugs)
  }

  claim if result is none and has_a_line_for_each_jug(bench.pile, jugs) {
    every goal: Bench {
      not (is_win_from(goal, bench.pile, foot, jugs)
        and has_piece_at(goal.urn(), bench.piece(), foot.size))
    }
  }

  claim every goal: Bench {
    if has_a_line_for_each_jug(bench.pile, jugs)
        and is_win_from(goal, bench.pile, foot, jugs)
        and stands_at(goal.urn(), bench.piece(), foot.size) {
      result == some(bench.piece())
    }
  }

  forms = piece.forms(bench.piece())
  for at, form in forms {
    invariant if has_a_line_for_each_jug(bench.pile, jugs) {
      every tried in 0..at { not can_win_from(bench.pile, foot + forms[tried], jugs) }
    }

    if can_win(bench.pile, foot + form, jugs) { return form }
  }

  none
}

fn can_win(pile: [Ring], foot: [Ring], jugs: [Cups]) -> Bool {
  claim if result { can_win_from(pile, foot, jugs) }
  claim if has_a_line_for_each_jug(pile, jugs) and can_win_from(pile, foot, jugs) { result }

  bench = Bench.rebuilt(pile, foot)
  bench.urn() == foot and not solver.winning_urns(bench, jugs).is_empty()
}

// Puts the piece on as `form` has it, which may take a turn and some flips first.
pub fn put_on_as(edit bench: Bench, form: [Ring]) -> Bool {
  require form.size == bench.board.size
  spec mouth = old bench.mouth()
  claim if form.size > 0
      and is_form_of(form, old bench.piece())
      and (mouth is none or mouth == some(form[0].shape.bottom)) {
    result and bench.urn() == old bench.urn() + form and bench.board.is_empty()
  }

  var next = bench
  flip_to_match(edit next, form)
  if next.piece() != form {
    next = bench
    next.turn_over()
    flip_to_match(edit next, form)
  }

  if next.piece() != form or not next.put_on() { return false }
  bench = next
  true
}

// Presses the flip button of each ring of the piece that isn't as `form` has it.
fn flip_to_match(edit bench: Bench, form: [Ring]) {
  require form.size == bench.board.size
  claim bench.urn() == old bench.urn() and bench.board == old bench.board
  claim if piece.differs_by_flips(form, old bench.piece()) { bench.piece() == form }

  for at in 0..form.size {
    invariant every later in at..form.size { bench.piece()[later] == (old bench.piece())[later] }
    invariant if piece.differs_by_flips(form, old bench.piece()) {
      every done in 0..at { bench.piece()[done] == form[done] }
    }

    if bench.rings[bench.board[at]] != form[at] { _ = bench.flip(bench.board[at]) }
  }
}
