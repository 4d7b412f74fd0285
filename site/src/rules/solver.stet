// Finds the urns that win, to count them and to give hints.
import ./bench { Bench }
import ./makeable
import ./piece { is_form_of }
import ./piece_hint
import ./pouring
import ./ring { Cups, Ring }
import ./ways {
  can_win_by_flips, can_win_from, has_a_line_for_each_jug, has_no_repeats, is_win_by_flips,
  is_win_from, keeps_the_piece,
}

// Every winning urn that begins with what's stacked. Each ends at the ring with the last line,
// since plain rings over that make no difference.
pub fn winning_urns(bench: Bench, jugs: [Cups]) -> List<List<Ring>> {
  require bench.board.is_empty()
  claim every urn in result { pouring.wins(urn, jugs) }

  // A player could stack each of them.
  claim every found_urn in result {
    any goal: Bench {
      is_win_from(goal, bench.pile, bench.urn(), jugs) and goal.urn() == found_urn
    }
  }

  // None is counted twice, even with more rings on top.
  claim has_no_repeats(result)

  // None is missed: any win that a player could stack begins with one of them.
  claim every goal: Bench {
    if has_a_line_for_each_jug(bench.pile, jugs)
        and is_win_from(goal, bench.pile, bench.urn(), jugs) {
      any found_urn in result { goal.urn().starts_with(found_urn) }
    }
  }

  urn = bench.urn()
  if pouring.wins(urn, jugs) { return [urn] }

  // Any win from here gets past the next test, and its next ring is among those that are tried.
  prove every goal: Bench {
    if has_a_line_for_each_jug(bench.pile, jugs) and is_win_from(goal, bench.pile, urn, jugs) {
      ways.has_just_the_right_lines(urn, jugs)
        and urn.size < goal.stack.size
        and bench.has_on_shelf(goal.urn()[urn.size])
    }
  } by {
    ways.the_foot_of_a_win_has_the_right_lines(goal, bench, jugs)
    makeable.the_next_ring_is_on_the_shelf(goal, bench)
  }

  if not is_on_course(urn, jugs) { return [] }

  var found = List<List<Ring>>()
  rings = next_rings(bench)
  for ring in rings {
    // What's found is the wins whose next ring has been tried, each of them once.
    invariant has_no_repeats(found)
    invariant every found_urn in found {
      found_urn.size > urn.size and not _rest.has(found_urn[urn.size])
    }

    invariant every goal: Bench {
      if has_a_line_for_each_jug(bench.pile, jugs) and is_win_from(goal, bench.pile, urn, jugs) {
        _rest.has(goal.urn()[urn.size])
          or any found_urn in found { goal.urn().starts_with(found_urn) }
      }
    }

    var taller = bench
    if taller.add_like(ring) { found.append(winning_urns(taller, jugs)) }
  }

  found
}

// So far, there's a line wherever a pour ends and nowhere else.
fn is_on_course(urn: [Ring], jugs: [Cups]) -> Bool {
  claim if ways.has_just_the_right_lines(urn, jugs) { result }

  stops = stops_of(jugs)
  (lines, capacity) = (pouring.lines(urn), pouring.capacity(urn))
  lines.all(line => stops.has(line)) and stops.all(level => level > capacity or lines.has(level))
}

// The levels where the pours end.
fn stops_of(jugs: [Cups]) -> List<Int> { List.filled_by(jugs.size, jug => pouring.stop(jugs, jug)) }

// The rings on the shelf, each way up. Those that are alike are listed once.
fn next_rings(bench: Bench) -> Set<Ring> {
  claim every ring: Ring {
    if bench.has_on_shelf(ring) { result.has(ring) }
  }

  var rings = Set<Ring>()
  for id, ring in bench.rings {
    if bench.stack.has(id) { continue }
    rings.add(ring)
    rings.add(ring.flipped())
  }

  rings
}

// `at` is a place in the urn, counted from its foot, and `form` is the piece as it's to go on.
pub type Hint =
  | pour
  | add(Ring)
  | flip(at: Size)
  | cut_down_to(Size)
  | put_on(form: List<Ring>)
  | take_apart

// One step toward a win, which keeps as much of the player's urn and piece as it can.
pub fn hint(bench: Bench, jugs: [Cups]) -> Hint {
  claim (result == :pour) == pouring.wins(bench.urn(), jugs)

  // The urn that a hint leaves can still win, unless it has all come off.
  claim match result {
    :pour => true
    :add(ring) => can_win_from(bench.pile, bench.urn() + [ring], jugs)
    :flip(at) => ways.is_safe_flip(bench, at, jugs)
    :cut_down_to(count) => count == 0
      or count < bench.stack.size and can_win_by_flips(bench.pile, bench.urn()[..count], jugs)
    :put_on(form) =>
      is_form_of(form, bench.piece()) and can_win_from(bench.pile, bench.urn() + form, jugs)
    :take_apart => can_win_from(bench.pile, bench.urn(), jugs)
  }

  // It flips only a ring that every win from this urn needs flipped, so no later hint flips it
  // back. None of those wins needs a lower one flipped.
  claim if result is :flip(at) and has_a_line_for_each_jug(bench.pile, jugs) {
    every goal: Bench {
      if is_win_by_flips(goal, bench.pile, bench.urn(), jugs) {
        ways.first_differs_at(goal.urn(), bench.urn(), at)
      }
    }
  }

  // It never takes off a ring that could have stayed, as it stood or flipped in its place.
  claim if result is :cut_down_to(count) and has_a_line_for_each_jug(bench.pile, jugs) {
    every kept in min(count + 1, bench.stack.size)..=bench.stack.size {
      not can_win_by_flips(bench.pile, bench.urn()[..kept], jugs)
    }
  }

  // It never takes apart a piece that a win from this urn could keep.
  claim if result == :take_apart and has_a_line_for_each_jug(bench.pile, jugs) {
    every goal: Bench { not keeps_the_piece(goal, bench, jugs) }
  }

  if pouring.wins(bench.urn(), jugs) { return :pour }
  height = bench.stack.size

  // The board's rings count as available.
  var cleared = bench
  cleared.clear_board()
  prove cleared.pile == bench.pile and cleared.urn() == bench.urn()
  if winning_urns(cleared, jugs).first() is some(urn) {
    return if bench.board.is_empty() { :add(urn[height]) } else { piece_hint.hint(bench, jugs) }
  }

  if next_flip(cleared, jugs) is some(at) { return :flip(at) }

  for count in reverse 1..height {
    // Each taller foot has been tried, and can't win.
    invariant if has_a_line_for_each_jug(bench.pile, jugs) {
      every kept in min(count, height)..=height {
        not can_win_by_flips(bench.pile, bench.urn()[..kept], jugs)
      }
    }

    var shorter = copy cleared
    shorter.cut_down_to(count)
    prove shorter.pile == bench.pile and shorter.urn() == bench.urn()[..count]
    if not winning_urns(shorter, jugs).is_empty() or next_flip(shorter, jugs) is not none {
      prove can_win_by_flips(bench.pile, shorter.urn(), jugs)
      return :cut_down_to(count)
    }
  }

  :cut_down_to(0)
}

// Makes the hint's move. Returns false if it can't be made on this bench.
pub fn follow(given: Hint, edit bench: Bench) -> Bool {
  // Only two kinds of hint touch the piece.
  claim if given is :pour | :add(_) | :flip(_) | :cut_down_to(_) {
    bench.piece() == old bench.piece()
  }

  match given {
    :pour => {}
    :add(ring) => return bench.add_like(ring)
    :flip(at) => return bench.flip(bench.stack[at])
    :cut_down_to(count) => bench.cut_down_to(count)
    :put_on(form) => return piece_hint.put_on_as(edit bench, form)
    :take_apart => bench.clear_board()
  }

  true
}

// For an urn that can't win as it stands, this is the lowest ring to flip, if flips can save it.
fn next_flip(bench: Bench, jugs: [Cups]) -> Size? {
  require bench.board.is_empty()
  claim if result is some(at) {
    ways.is_safe_flip(bench, at, jugs) and can_win_by_flips(bench.pile, bench.urn(), jugs)
  }

  claim if has_a_line_for_each_jug(bench.pile, jugs)
      and not can_win_from(bench.pile, bench.urn(), jugs) {
    every goal: Bench {
      if is_win_by_flips(goal, bench.pile, bench.urn(), jugs) {
        result is some(at) and ways.first_differs_at(goal.urn(), bench.urn(), at)
      }
    }
  }

  (urn, righted) = (bench.urn(), with_rings_righted(bench, jugs))
  if winning_urns(righted, jugs).is_empty() { return none }
  prove can_win_from(bench.pile, righted.urn(), jugs)

  for at, ring in righted.urn() {
    if ring != urn[at] {
      // A win from the righted urn is also one from this urn, both before this flip and after it.
      prove every goal: Bench {
        if is_win_from(goal, bench.pile, righted.urn(), jugs) {
          is_win_by_flips(goal, bench.pile, urn, jugs)
            and is_win_by_flips(goal, bench.pile, urn.with_item_at(at, urn[at].flipped()), jugs)
        }
      }

      return at
    }
  }

  none
}

// There's no need to search. Between other rings, a flip moves the ring's own line and nothing
// else, and that line has to be where a pour ends. A lone ring has only one other way to stand.
fn with_rings_righted(bench: Bench, jugs: [Cups]) -> Bench {
  claim result.pile == bench.pile and result.stack == bench.stack
  claim ways.begins_with_flipped(result.urn(), bench.urn())

  // Every win that needs a flip begins with the result.
  claim every goal: Bench {
    if ways.needs_a_flip(goal, bench, jugs) { goal.urn().starts_with(result.urn()) }
  }

  (urn, stops) = (bench.urn(), stops_of(jugs))
  var righted = bench
  for at, id in bench.stack {
    invariant righted.pile == bench.pile and righted.stack == bench.stack
    invariant ways.begins_with_flipped(righted.urn(), urn)
    invariant every later in at..urn.size { righted.urn()[later] == urn[later] }
    invariant every goal: Bench {
      if ways.needs_a_flip(goal, bench, jugs) {
        every done in 0..at { righted.urn()[done] == goal.urn()[done] }
      }
    }

    is_upside_down =
      urn.size == 1 or pouring.line_level(urn, at) is some(line) and not stops.has(line)
    prove every goal: Bench {
      if ways.needs_a_flip(goal, bench, jugs) { is_upside_down == (goal.urn()[at] != urn[at]) }
    } by {
      ways.a_win_flips_just_the_stray_lines(goal, urn, jugs, at)
    }

    if is_upside_down { _ = righted.flip(id) }
  }

  righted
}

// How many different ways of winning these are. Plain rings over the last line don't make a new
// one.
pub fn count_ways(urns: [List<Ring>]) -> Int {
  var distinct = Set<List<Ring>>()
  for urn in urns {
    if urn.find_last_where(ring => ring.is_painted()) is some(last) { distinct.add(urn[..=last]) }
  }

  distinct.size
}
