// Throws all 300,000 fresh piles, which takes too long for the gate. Run it after any change to the
// potter or the solver:
//
//     stet run slow/every_pile.stet
import crc
import json
import /site/src/rules/bench { Bench }
import /site/src/rules/potter { PileSize }
import /site/src/rules/pouring
import /site/src/rules/puzzle { Puzzle }
import /site/src/rules/solver

// People have links to these piles, so these sums must never change.
table pinned_checksum(size: PileSize) -> u32 {
  :small  => 714349999
  :medium => 341416847
  :large  => 3449217307
}

fn is_won_by_hints(thrown: Puzzle) -> Bool {
  var bench = Bench(thrown.pile)
  while solver.hint(bench, thrown.jugs) is :add(ring) {
    if not bench.add_like(ring) { return false }
  }

  pouring.wins(bench.urn(), thrown.jugs)
}

fn is_well_made(thrown: Puzzle, size: PileSize) -> Bool {
  thrown.pile.size == size.rings + size.spares
    and thrown.jugs.size == size.lines
    and thrown.pile.all(ring => 1.0 < ring.height() < 3.2)
    and is_won_by_hints(thrown)
}

fn main() -> u8 {
  var faults = 0
  for size in PileSize.all {
    var checksum: u32 = 0
    for seed in 0..=99_999 {
      thrown = potter.throw(size, seed, "A pile")
      checksum = crc.crc32(checksum, json.encode(thrown.pile) + json.encode(thrown.jugs))
      if not is_well_made(thrown, size) {
        Log.line("{size.name}-{seed} is badly made")
        faults += 1
      }
    }

    if checksum != pinned_checksum(size) {
      Log.line("a {size.name} pile has changed: their checksum is {checksum}")
      faults += 1
    }
  }

  if faults > 0 { return 1 }
  Console.print("Every fresh pile is as it was, and its hints win it.")
  0
}
