// `pouring.wins` only asks that each pour ends on a line. This file proves that it needn't ask
// more: if a pile has as many lines as jugs, a winning urn leaves none on the shelf, and none
// unmet.
import ./bench { Bench }
import ./pouring { wins }
import ./ring { Cups }

spec fn poured(jugs: [Cups], jug: Int) -> Int { jugs[..jug + 1].sum(cups => Int(cups)) }

// Whether this ring is in the urn, with its line at this level.
spec fn is_at_level(bench: Bench, id: Int, level: Int) -> Bool {
  any at, ring in bench.urn() {
    bench.stack[at] == id
      and ring.line is some(line)
      and bench.urn()[..at].sum(r => r.cups) + line == level
  }
}

// A ring whose line is at this level, among those with an id under `limit`.
spec fn ring_at_level(bench: Bench, level: Int, limit: Int) -> Int {
  claim if (any id in 0..limit { is_at_level(bench, id, level) }) {
    is_at_level(bench, result, level)
  }

  if limit <= 0 { return 0 }
  if is_at_level(bench, limit - 1, level) { return limit - 1 }
  ring_at_level(bench, level, limit - 1)
}

spec fn ring_met_by(bench: Bench, jugs: [Cups], jug: Int) -> Int {
  ring_at_level(bench, poured(jugs, jug), bench.rings.size)
}

spec fn painted_ids(bench: Bench) -> [Int] {
  range_list(0, bench.rings.size).filter(id => bench.rings[id].is_painted())
}

proof fn painted_ring_is_listed(bench: Bench, id: Int) {
  require 0 <= id < bench.rings.size and bench.rings[id].is_painted()
  claim painted_ids(bench).has(id)

  prove range_list(0, bench.rings.size)[id] == id
}

proof fn a_jug_meets_a_painted_ring(bench: Bench, jugs: [Cups], jug: Int) {
  require wins(bench.urn(), jugs), 0 <= jug < jugs.size

  spec id = ring_met_by(bench, jugs, jug)
  claim is_at_level(bench, id, poured(jugs, jug))
  claim painted_ids(bench).has(id)

  prove any stacked in bench.stack { is_at_level(bench, stacked, poured(jugs, jug)) }
  painted_ring_is_listed(bench, id)
}

proof fn two_jugs_meet_different_rings(bench: Bench, jugs: [Cups], earlier: Int, later: Int) {
  require wins(bench.urn(), jugs), 0 <= earlier < later < jugs.size
  claim ring_met_by(bench, jugs, earlier) != ring_met_by(bench, jugs, later)

  a_jug_meets_a_painted_ring(bench, jugs, earlier)
  a_jug_meets_a_painted_ring(bench, jugs, later)

  // A ring's line has one level, and these jugs stop at two.
  prove poured(jugs, earlier) < poured(jugs, later)
}

pub proof fn a_win_meets_every_line(bench: Bench, jugs: [Cups]) {
  require bench.pile.count(ring => ring.is_painted()) == jugs.size
  require wins(bench.urn(), jugs)
  claim every id, ring in bench.rings {
    not ring.is_painted() or any jug in 0..jugs.size { is_at_level(bench, id, poured(jugs, jug)) }
  }

  spec painted = painted_ids(bench)
  spec met = range_list(0, jugs.size).map(jug => ring_met_by(bench, jugs, jug))

  // Each jug meets a different painted ring, and there are as many of those as there are jugs.
  prove painted.size == met.size
  prove every jug in 0..jugs.size {
    painted.has(met[jug]) and is_at_level(bench, met[jug], poured(jugs, jug))
  } by {
    a_jug_meets_a_painted_ring(bench, jugs, jug)
  }

  prove every later in 0..jugs.size {
    every earlier in 0..later { met[earlier] != met[later] }
  } by {
    two_jugs_meet_different_rings(bench, jugs, earlier, later)
  }

  pigeonhole(met, id => id, painted)
  prove every id, ring in bench.rings {
    if ring.is_painted() { painted.has(id) }
  } by {
    painted_ring_is_listed(bench, id)
  }
}
