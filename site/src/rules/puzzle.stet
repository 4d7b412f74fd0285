// A puzzle is made backward: the potter builds an urn, measures out the jugs that meet its lines,
// and takes it apart again.
import random
import ./bench { Bench }
import ./pouring
import ./ring { Cups, Ring }
import ./shape { Shape }

// There's a color for each of these.
pub const most_jugs = 6

// The potter's own urn from its foot up, and the plain rings that were left over.
pub data Pattern { name: Text, design: List<Ring>, spares: List<Ring> = [] }

pub type Puzzle {
  pub readonly name: Text,
  pub readonly design: List<Ring>,
  pub readonly pile: List<Ring>,
  pub readonly jugs: List<Cups>,
}
  claim 1 <= @jugs.size <= most_jugs
  // No two jugs hold the same amount.
  claim every later in 0..@jugs.size {
    every earlier in 0..later { @jugs[earlier] != @jugs[later] }
  }
  // There's a line for each jug, and no more.
  claim @pile.count(ring => ring.is_painted()) == @jugs.size
  // It can be won, since the potter's own urn can be stacked from the pile.
  claim Bench.rebuilt(@pile, @design).urn() == @design and pouring.wins(@design, @jugs)

// The seed decides how the pile is jumbled. Returns none if the pattern breaks a rule above.
pub fn Puzzle.of(pattern: Pattern, seed: Int) -> Puzzle? {
  jugs = try jugs_for(pattern.design)
  pile = jumbled(pattern.design + pattern.spares, seed)
  if not (1 <= jugs.size <= most_jugs) or has_equal_jugs(jugs) { return none }
  if pile.count(ring => ring.is_painted()) != jugs.size { return none }
  if Bench.rebuilt(pile, pattern.design).urn() != pattern.design { return none }
  Puzzle { name: pattern.name, design: pattern.design, pile, jugs }
}

// Each jug holds what lies between one line and the next.
fn jugs_for(design: [Ring]) -> List<Cups>? {
  claim if result is some(jugs) { pouring.wins(design, jugs) }

  var jugs = List<Cups>(), last_line = 0
  for line in pouring.lines(design) {
    invariant jugs.sum(cups => Int(cups)) == last_line

    jugs.push(try Cups.of(line - last_line))
    last_line = line
  }

  jugs
}

fn has_equal_jugs(jugs: [Cups]) -> Bool {
  claim result == any later in 0..jugs.size {
    any earlier in 0..later { jugs[earlier] == jugs[later] }
  }

  for at, cups in jugs {
    if jugs[..at].has(cups) { return true }
  }

  false
}

fn jumbled(rings: [Ring], seed: Int) -> List<Ring> {
  var rng = random.new(seed)
  var pile = rings.map(ring => if rng.chance(0.5) { ring.flipped() } else { ring })
  rng.shuffle(edit pile)
  pile
}

// Whether the urn has the outline that the potter had in mind, wherever its lines are.
pub fn Puzzle.is_potters_shape(self, urn: [Ring]) -> Bool { outline(urn) == outline(@design) }

data Stretch { shape: Shape, cups: Int }

// A stretch for each ring, except that straight rings on top of each other make a single one.
fn outline(urn: [Ring]) -> List<Stretch> {
  var stretches = List<Stretch>()
  for ring in urn {
    is_straight = ring.shape.bottom == ring.shape.top and ring.shape.belly == 0
    if is_straight and stretches.last()?.shape == ring.shape {
      stretches[stretches.size - 1].cups += ring.cups
    } else {
      stretches.push(Stretch { shape: ring.shape, cups: ring.cups })
    }
  }

  stretches
}
