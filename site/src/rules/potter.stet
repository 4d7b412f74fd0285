// Throws a fresh puzzle from a seed. The same seed always gives the same pile, so one can be
// shared.
import random { Rng }
import ./bench { Bench }
import ./puzzle { Pattern, Puzzle }
import ./ring { Cups, Ring }
import ./shape { Belly, Rim }
import ./solver

pub table PileSize | rings: Int | lines: Int | spares: Int {
  small            | 5          | 3          | 1
  medium           | 7          | 4          | 2
  large            | 9          | 5          | 3
}

pub type Seed = Int where 0 <= it <= 99_999

// With more ways to win than this, a player would stumble on one.
const most_ways = 3

// The rims of some well-made pots, at even steps from the foot to the lip.
const outlines: List<List<Int>> = [
  [3, 4, 6, 6, 4, 3, 4],
  [4, 2, 4, 6, 5, 3, 4],
  [4, 6, 5, 3, 2, 2, 3],
  [5, 3, 2, 4, 5, 5, 6],
  [3, 5, 5, 3, 4, 3, 2],
  [3, 3, 4, 5, 6, 3, 3],
]

// Most tries are thrown back, for two equal jugs or for being too easy.
pub fn throw(size: PileSize, seed: Seed, name: Str) -> Puzzle {
  var rng = random.stream(seed, Int(size))
  loop {
    design = throw_design(size, edit rng)
    spares = List.filled_by(size.spares, _ => throw_spare(design, edit rng))
    thrown = Puzzle.of(Pattern { name, design, spares }, seed) else continue
    if solver.winning_urns(Bench(thrown.pile), thrown.jugs).size <= most_ways { return thrown }
  }
}

fn throw_design(size: PileSize, edit rng: Rng) -> List<Ring> {
  outline = outlines[rng.below(outlines.size)]
  rims = List.filled_by(size.rings + 1, at => {
    near(outline[(at * (outline.size - 1) + size.rings / 2) / size.rings], edit rng)
  })

  var design = List.filled_by(size.rings, at => throw_ring(rims[at], rims[at + 1], edit rng))

  // The top ring always has a line. Otherwise the urn would win without it.
  top = size.rings - 1
  for at in rng.sample(List.filled_by(top, at => at), size.lines - 1) + [top] {
    design[at] = painted(design[at], edit rng)
  }

  design
}

fn near(rim: Int, edit rng: Rng) -> Rim {
  if rng.chance(0.3) { (rim + rng.between(-1, 1)).clamp(2, 6) } else { rim }
}

// A spare has rims like the others, so that it looks as if it belongs.
fn throw_spare(design: [Ring], edit rng: Rng) -> Ring {
  bottom = design[rng.below(design.size)].shape.bottom
  throw_ring(bottom, design[rng.below(design.size)].shape.top, edit rng)
}

// The ring gets as many cups as make it about two units high.
fn throw_ring(bottom: Rim, top: Rim, edit rng: Rng) -> Ring {
  belly: Belly = if rng.chance(0.3) { 1 } else { 0 }
  height_per_cup = Ring(bottom, top, cups: 1, belly: belly).height()
  cups: Cups = ((1.5 + rng.float()) / height_per_cup).round().to_int_clamped(2, 18)
  Ring(bottom, top, cups: cups, belly: belly)
}

// A line keeps clear of the rims, where it would be hard to see.
fn painted(ring: Ring, edit rng: Rng) -> Ring {
  margin = ring.cups.ceil_div(5)
  Ring { ..ring, line: rng.between(margin, ring.cups - margin) }
}
