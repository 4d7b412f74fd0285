// Finds the urns that win, to count them and to give hints.
import ./bench { Bench }
import ./pouring
import ./ring { Cups, Ring }
import ./ways {
  can_win_by_flips, can_win_from, has_a_line_for_each_jug, has_no_repeats, is_win_from,
}

// Every winning urn that begins with what's stacked. Each ends at the ring with the last line,
// since plain rings over that make no difference.
pub fn winning_urns(bench: Bench, jugs: [Cups]) -> List<List<Ring>> {
  claim every urn in result { pouring.wins(urn, jugs) }

  // A player could stack each of them.
  claim every found_urn in result {
    any goal: Bench {
      is_win_from(goal, bench.pile, bench.urn(), jugs) and goal.urn() == found_urn
    }
  }

  // None is counted twice, even with more rings on top.
  claim has_no_repeats(result)

  // None is missed: any win that a player could stack begins with one of them.
  claim every goal: Bench {
    if has_a_line_for_each_jug(bench.pile, jugs)
        and is_win_from(goal, bench.pile, bench.urn(), jugs) {
      any found_urn in result { goal.urn().starts_with(found_urn) }
    }
  }

  urn = bench.urn()
  if pouring.wins(urn, jugs) { return [urn] }

  // Any win from here gets past the next test, and its next ring is among those that are tried.
  prove every goal: Bench {
    if has_a_line_for_each_jug(bench.pile, jugs) and is_win_from(goal, bench.pile, urn, jugs) {
      ways.has_just_the_right_lines(urn, jugs)
        and urn.size < goal.stack.size
        and bench.has_on_shelf(goal.urn()[urn.size])
    }
  } by {
    ways.the_foot_of_a_win_has_the_right_lines(goal, bench, jugs)
    ways.the_next_ring_is_on_the_shelf(goal, bench)
  }

  if not is_on_course(urn, jugs) { return [] }

  var found = List<List<Ring>>()
  rings = next_rings(bench)
  for ring in rings {
    // What's found is the wins whose next ring has been tried, each of them once.
    invariant has_no_repeats(found)
    invariant every found_urn in found {
      found_urn.size > urn.size and not _rest.has(found_urn[urn.size])
    }

    invariant every goal: Bench {
      if has_a_line_for_each_jug(bench.pile, jugs) and is_win_from(goal, bench.pile, urn, jugs) {
        _rest.has(goal.urn()[urn.size])
          or any found_urn in found { goal.urn().starts_with(found_urn) }
      }
    }

    var taller = bench
    if taller.add_like(ring) { found.append(winning_urns(taller, jugs)) }
  }

  found
}

// So far, there's a line wherever a pour ends and nowhere else.
fn is_on_course(urn: [Ring], jugs: [Cups]) -> Bool {
  claim if ways.has_just_the_right_lines(urn, jugs) { result }

  stops = List.filled_by(jugs.size, jug => pouring.stop(jugs, jug))
  (lines, capacity) = (pouring.lines(urn), pouring.capacity(urn))
  lines.all(line => stops.has(line)) and stops.all(level => level > capacity or lines.has(level))
}

// The rings on the shelf, each way up. Those that are alike are listed once.
fn next_rings(bench: Bench) -> Set<Ring> {
  claim every ring: Ring {
    if bench.has_on_shelf(ring) { result.has(ring) }
  }

  var rings = Set<Ring>()
  for id, ring in bench.rings {
    if bench.stack.has(id) { continue }
    rings.add(ring)
    rings.add(ring.flipped())
  }

  rings
}

pub type Hint = pour | add(Ring) | cut_down_to(Size)

// One step toward a win, which keeps as much of the player's urn as it can without flipping any of
// it.
pub fn hint(bench: Bench, jugs: [Cups]) -> Hint {
  claim (result == :pour) == pouring.wins(bench.urn(), jugs)

  // The urn that a hint leaves can still win, unless it has all come off.
  claim match result {
    :pour => true
    :add(ring) => can_win_from(bench.pile, bench.urn() + [ring], jugs)
    :cut_down_to(count) => count == 0
      or count < bench.stack.size and can_win_from(bench.pile, bench.urn()[..count], jugs)
  }

  // It never takes off a ring that could have stayed, as it stood or flipped in its place.
  claim if result is :cut_down_to(count) and has_a_line_for_each_jug(bench.pile, jugs) {
    every kept in min(count + 1, bench.stack.size)..=bench.stack.size {
      not can_win_by_flips(bench.pile, bench.urn()[..kept], jugs)
    }
  }

  if pouring.wins(bench.urn(), jugs) { return :pour }
  height = bench.stack.size
  if winning_urns(bench, jugs).first() is some(urn) { return :add(urn[height]) }

  for count in reverse 1..height {
    // Each taller foot has been tried, and can't win.
    invariant if has_a_line_for_each_jug(bench.pile, jugs) {
      not can_win_from(bench.pile, bench.urn()[..min(count, height)], jugs)
    }

    var shorter = bench
    shorter.cut_down_to(count)
    prove shorter.pile == bench.pile and shorter.urn() == bench.urn()[..count]
    if not winning_urns(shorter, jugs).is_empty() { return :cut_down_to(count) }
  }

  :cut_down_to(0)
}

// How many different ways of winning these are. Plain rings over the last line don't make a new
// one.
pub fn count_ways(urns: [List<Ring>]) -> Int {
  var distinct = Set<List<Ring>>()
  for urn in urns {
    if urn.find_last_where(ring => ring.is_painted()) is some(last) { distinct.add(urn[..=last]) }
  }

  distinct.size
}
