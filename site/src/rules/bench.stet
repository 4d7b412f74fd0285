// The rings of one pile, each the way up that it lies now, and the urn that's being made of them.
import ./ring { Ring }
import ./shape { Rim }
import ./ways

// A ring's place in the pile, which stays the same wherever the ring goes.
pub type RingId = Size

pub type Bench {
  pub readonly pile: List<Ring>,     // As the potter left them.
  pub readonly rings: List<Ring>,    // As they lie now.
  pub readonly stack: List<RingId>,  // The urn, from its foot up.
}
  // Nothing is ever done to a ring but to flip it.
  claim @rings.size == @pile.size
  claim every id, ring in @rings { ring == @pile[id] or ring == @pile[id].flipped() }
  claim every id in @stack { id < @rings.size }
  // No ring is in the urn twice.
  claim every upper in 0..@stack.size {
    every lower in 0..upper { @stack[lower] != @stack[upper] }
  }
  // Rings join only where their rims are equal.
  claim every at in 1..@stack.size {
    @rings[@stack[at - 1]].shape.top == @rings[@stack[at]].shape.bottom
  }

pub fn Bench.new(pile: [Ring]) -> Bench { Bench { pile, rings: pile, stack: [] } }

// The rings of the urn, from its foot up.
pub fn Bench.urn(self) -> List<Ring> {
  claim result.size == @stack.size
  claim every at, id in @stack { result[at] == @rings[id] }
  claim every at in 1..result.size { result[at - 1].shape.top == result[at].shape.bottom }

  @stack.map(id => @rings[id])
}

// The rim that the next ring has to match. Any ring can be the first.
pub fn Bench.mouth(self) -> Rim? { @rings[try @stack.last()].shape.top }

// The ring as it would go on the urn: as it lies if that fits, and otherwise flipped.
pub fn Bench.fitted(self, id: RingId) -> Ring? {
  if @stack.has(id) { return none }
  ring = @rings[id]
  mouth = @mouth() else return ring
  if ring.shape.bottom == mouth { return ring }
  if ring.shape.top == mouth { return ring.flipped() }
  none
}

// Puts a ring on top of the urn. Returns false if it's there already, or neither rim fits.
pub fn Bench.add(edit self, id: RingId) -> Bool {
  require id < @rings.size
  spec ring = old @rings[id]
  spec mouth = old @mouth()
  spec fits_as_it_lies = mouth is none or mouth == some(ring.shape.bottom)
  claim result == (not old @stack.has(id) and (fits_as_it_lies or mouth == some(ring.shape.top)))
  claim if not result { identical(self, old self) }
  claim if result { @stack == old @stack + [id] }
  claim if result {
    @rings == (old @rings).with_item_at(id, if fits_as_it_lies { ring } else { ring.flipped() })
  }

  @rings[id] = @fitted(id) else return false
  @stack.push(id)
  true
}

// A ring in the urn can be flipped where it is if that leaves its joints whole.
pub fn Bench.can_flip(self, id: RingId) -> Bool {
  require id < @rings.size
  spec turned = @rings.with_item_at(id, @rings[id].flipped())
  claim result == every at in 1..@stack.size {
    turned[@stack[at - 1]].shape.top == turned[@stack[at]].shape.bottom
  }

  shape = @rings[id].shape
  not @stack.has(id) or @stack.size == 1 or shape.bottom == shape.top
}

pub fn Bench.flip(edit self, id: RingId) -> Bool {
  require id < @rings.size
  claim result == old @can_flip(id)
  claim @stack == old @stack
  claim if result {
    @rings == (old @rings).with_item_at(id, (old @rings[id]).flipped())
  }

  claim if not result { identical(self, old self) }

  if not @can_flip(id) { return false }
  @rings[id] = @rings[id].flipped()
  true
}

// Leaves the lowest `count` rings in the urn, and puts the rest back on the shelf.
pub fn Bench.cut_down_to(edit self, count: Size) {
  claim @pile == old @pile and @rings == old @rings
  claim @stack == (old @stack)[..min(count, old @stack.size)]

  @stack.truncate(count)
}

pub spec fn Bench.has_on_shelf(self, wanted: Ring) -> Bool {
  any id, ring in @rings {
    not @stack.has(id) and (ring == wanted or ring.flipped() == wanted)
  }
}

// Adds a ring from the shelf that's just like this one, and this way up. Returns false if there's
// none, or it doesn't fit.
pub fn Bench.add_like(edit self, wanted: Ring) -> Bool {
  spec mouth = old @mouth()
  claim result
    == (old @has_on_shelf(wanted) and (mouth is none or mouth == some(wanted.shape.bottom)))
  claim @pile == old @pile
  claim if result { @urn() == old @urn() + [wanted] } else { identical(self, old self) }

  id = @find_on_shelf(wanted) else return false
  if @mouth() is some(mouth) and mouth != wanted.shape.bottom { return false }
  @rings[id] = wanted
  @add(id)
}

// A ring that isn't in the urn, and is like this one either way up.
pub fn Bench.find_on_shelf(self, wanted: Ring) -> RingId? {
  for id, ring in @rings {
    if not @stack.has(id) and (ring == wanted or ring.flipped() == wanted) { return id }
  }

  none
}

// Stacks as much of `urn` as the pile allows. It may have been saved, so it isn't trusted.
pub fn Bench.rebuilt(pile: [Ring], urn: [Ring]) -> Bench {
  claim result.pile == pile and urn.starts_with(result.urn())

  // Any urn that a player could have stacked comes back whole.
  claim if ways.can_be_stacked(pile, urn) { result.urn() == urn }

  var bench = Bench(pile)
  for at, ring in urn {
    invariant bench.pile == pile and bench.urn() == urn[..at]

    // If some bench holds the whole urn, its next ring can't have been used up.
    prove every goal: Bench {
      if goal.pile == pile and goal.urn() == urn { bench.has_on_shelf(ring) }
    } by {
      ways.the_next_ring_is_on_the_shelf(goal, bench)
    }

    if not bench.add_like(ring) { break }
  }

  bench
}
