// Finds the urns that win, to count them and to give hints.
import ./bench { Bench }
import ./pouring
import ./ring { Cups, Ring }

// Every winning urn that begins with what's stacked. Each ends at the ring with the last line,
// since plain rings over that make no difference.
pub fn winning_urns(bench: Bench, jugs: [Cups]) -> List<List<Ring>> {
  claim every urn in result { pouring.wins(urn, jugs) }

  urn = bench.urn()
  if pouring.wins(urn, jugs) { return [urn] }
  if not is_on_course(urn, jugs) { return [] }

  var found = List<List<Ring>>()
  for ring in next_rings(bench) {
    var taller = bench
    if taller.add_like(ring) { found.append(winning_urns(taller, jugs)) }
  }

  found
}

// So far, there's a line wherever a pour ends and nowhere else.
fn is_on_course(urn: [Ring], jugs: [Cups]) -> Bool {
  stops = List.filled_by(jugs.size, jug => pouring.stop(jugs, jug))
  pouring.lines(urn) == stops.filter(level => level <= pouring.capacity(urn))
}

// The rings on the shelf, each way up. Those that are alike are listed once.
fn next_rings(bench: Bench) -> Set<Ring> {
  var rings = Set<Ring>()
  for id, ring in bench.rings {
    if bench.stack.has(id) { continue }
    rings.add(ring)
    rings.add(ring.flipped())
  }

  rings
}

pub type Hint = pour | add(Ring) | cut_down_to(Size)

// One step toward a win, which keeps as much of the player's urn as it can.
pub fn hint(bench: Bench, jugs: [Cups]) -> Hint {
  claim (result == :pour) == pouring.wins(bench.urn(), jugs)

  if pouring.wins(bench.urn(), jugs) { return :pour }
  height = bench.stack.size
  if winning_urns(bench, jugs).first() is some(urn) { return :add(urn[height]) }

  for count in reverse 1..height {
    var shorter = bench
    shorter.cut_down_to(count)
    if not winning_urns(shorter, jugs).is_empty() { return :cut_down_to(count) }
  }

  :cut_down_to(0)
}

// How many different ways of winning these are. Plain rings over the last line don't make a new
// one.
pub fn count_ways(urns: [List<Ring>]) -> Int {
  var ways = Set<List<Ring>>()
  for urn in urns {
    if urn.find_last_where(ring => ring.is_painted()) is some(last) { ways.add(urn[..=last]) }
  }

  ways.size
}
