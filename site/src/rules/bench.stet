// The rings of one pile, each the way up that it lies now, and the urn and the piece that are being
// made of them. A ring that's in neither is on the shelf. This file has the player's moves.
import ./makeable
import ./piece { turned_over }
import ./ring { Ring }
import ./shape { Rim }

part bench/by_shape, bench/setting_out

// A ring's place in the pile, which stays the same wherever the ring goes.
pub type RingId = Size

pub type Bench {
  pub readonly pile: List<Ring>,     // As the potter left them.
  pub readonly rings: List<Ring>,    // As they lie now.
  pub readonly stack: List<RingId>,  // The urn, from its foot up.
  pub readonly board: List<RingId>,  // The piece, from its bottom up.
}
  // Nothing is ever done to a ring but to flip it.
  claim @rings.size == @pile.size
  claim every id, ring in @rings { ring == @pile[id] or ring == @pile[id].flipped() }
  claim every id in @stack { id < @rings.size }
  // No ring is in the urn twice.
  claim every upper in 0..@stack.size {
    every lower in 0..upper { @stack[lower] != @stack[upper] }
  }
  // Rings join only where their rims are equal.
  claim every at in 1..@stack.size {
    @rings[@stack[at - 1]].shape.top == @rings[@stack[at]].shape.bottom
  }
  // The same goes for the piece, and none of its rings is in the urn as well.
  claim every id in @board { id < @rings.size and not @stack.has(id) }
  claim every upper in 0..@board.size {
    every lower in 0..upper { @board[lower] != @board[upper] }
  }
  claim every at in 1..@board.size {
    @rings[@board[at - 1]].shape.top == @rings[@board[at]].shape.bottom
  }

pub fn Bench.new(pile: [Ring]) -> Bench { Bench { pile, rings: pile, stack: [], board: [] } }

pub fn Bench.is_on_shelf(self, id: RingId) -> Bool { not @stack.has(id) and not @board.has(id) }

// The rings of the urn, from its foot up.
pub fn Bench.urn(self) -> List<Ring> {
  claim result.size == @stack.size
  claim every at, id in @stack { result[at] == @rings[id] }
  claim every at in 1..result.size { result[at - 1].shape.top == result[at].shape.bottom }

  @stack.map(id => @rings[id])
}

// The rings on the board, from the bottom up.
pub fn Bench.piece(self) -> List<Ring> {
  claim result.size == @board.size
  claim every at, id in @board { result[at] == @rings[id] }
  claim every at in 1..result.size { result[at - 1].shape.top == result[at].shape.bottom }

  @board.map(id => @rings[id])
}

// The rim that whatever is lifted has to match. Anything fits an empty board.
pub fn Bench.underside(self) -> Rim? { @rings[try @board.first()].shape.bottom }

// The rim that the next ring has to match. Any ring can be the first.
pub fn Bench.mouth(self) -> Rim? { @rings[try @stack.last()].shape.top }

// The ring as it would go on the urn: as it lies if that fits, and otherwise flipped.
pub fn Bench.fitted(self, id: RingId) -> Ring? {
  if not @is_on_shelf(id) { return none }
  ring = @rings[id]
  mouth = @mouth() else return ring
  if ring.shape.bottom == mouth { return ring }
  if ring.shape.top == mouth { return ring.flipped() }
  none
}

// Puts a ring on top of the urn. Returns false if it isn't on the shelf, or neither rim fits.
pub fn Bench.add(edit self, id: RingId) -> Bool {
  require id < @rings.size
  spec ring = old @rings[id]
  spec mouth = old @mouth()
  spec fits_as_it_lies = mouth is none or mouth == some(ring.shape.bottom)
  claim result == (old @is_on_shelf(id) and (fits_as_it_lies or mouth == some(ring.shape.top)))
  claim if not result { identical(self, old self) }
  claim if result { @stack == old @stack + [id] and @board == old @board }
  claim if result {
    @rings == (old @rings).with_item_at(id, if fits_as_it_lies { ring } else { ring.flipped() })
  }

  @rings[id] = @fitted(id) else return false
  @stack.push(id)
  true
}

// A ring in the urn or the piece can be flipped where it is if that leaves its joints whole.
pub fn Bench.can_flip(self, id: RingId) -> Bool {
  require id < @rings.size
  spec turned = @rings.with_item_at(id, @rings[id].flipped())
  claim result == (are_joined(turned, @stack) and are_joined(turned, @board))

  shape = @rings[id].shape
  has_joints = @stack.has(id) and @stack.size > 1 or @board.has(id) and @board.size > 1
  not has_joints or shape.bottom == shape.top
}

spec fn are_joined(rings: [Ring], ids: [RingId]) -> Bool {
  every at in 1..ids.size { rings[ids[at - 1]].shape.top == rings[ids[at]].shape.bottom }
}

pub fn Bench.flip(edit self, id: RingId) -> Bool {
  require id < @rings.size
  claim result == old @can_flip(id)
  claim @stack == old @stack and @board == old @board
  claim if result {
    @rings == (old @rings).with_item_at(id, (old @rings[id]).flipped())
  }

  claim if not result { identical(self, old self) }

  if not @can_flip(id) { return false }
  @rings[id] = @rings[id].flipped()
  true
}

// Leaves the lowest `count` rings in the urn, and puts the rest back on the shelf.
pub fn Bench.cut_down_to(edit self, count: Size) {
  claim @pile == old @pile and @rings == old @rings and @board == old @board
  claim @stack == (old @stack)[..min(count, old @stack.size)]

  @stack.truncate(count)
}

// What lifting this ring would move: itself, and any rings that are over it in the urn.
pub fn Bench.lifted_with(self, id: RingId) -> List<RingId> {
  if @stack.find(id) is some(at) { @stack[at..] } else { [id] }
}

// Moves rings to the board, under any piece that's there. Returns false if they're there already,
// or neither end fits.
pub fn Bench.lift(edit self, id: RingId) -> Bool {
  require id < @rings.size
  spec height = (old @stack).find(id) else old @stack.size
  spec moved = if old @stack.has(id) { (old @urn())[height..] } else { [old @rings[id]] }
  spec rim = old @underside()
  spec fits_as_it_stands = rim is none or rim == some(moved[moved.size - 1].shape.top)
  claim result
    == (not old @board.has(id) and (fits_as_it_stands or rim == some(moved[0].shape.bottom)))
  claim if not result { identical(self, old self) }
  claim if result { @pile == old @pile and @urn() == (old @urn())[..height] }

  claim if result {
    @board == old @lifted_with(id) + old @board
      or @board == (old @lifted_with(id)).reversed() + old @board
  }

  claim if result and fits_as_it_stands { @piece() == moved + old @piece() }
  claim if result and not fits_as_it_stands { @piece() == turned_over(moved) + old @piece() }

  if @board.has(id) { return false }
  var lifted = @lifted_with(id)
  if @underside() is some(under) and under != @rings[lifted[lifted.size - 1]].shape.top {
    if under != @rings[id].shape.bottom { return false }
    @rings = with_flipped(@rings, lifted)
    lifted = lifted.reversed()
  }

  if @stack.find(id) is some(at) { @stack.truncate(at) }
  @board = lifted + @board
  true
}

pub fn Bench.turn_over(edit self) {
  claim @pile == old @pile and @stack == old @stack and @urn() == old @urn()
  claim @board == (old @board).reversed() and @piece() == turned_over(old @piece())

  @rings = with_flipped(@rings, @board)
  @board = @board.reversed()
}

fn with_flipped(rings: [Ring], ids: [RingId]) -> List<Ring> {
  List.filled_by(rings.size, id => if ids.has(id) { rings[id].flipped() } else { rings[id] })
}

// Moves the whole piece to the top of the urn. Returns false if there's none, or neither end fits.
pub fn Bench.put_on(edit self) -> Bool {
  spec moved = old @piece()
  spec mouth = old @mouth()
  spec fits_as_it_stands = mouth is none or mouth == old @underside()
  claim result
    == (moved.size > 0 and (fits_as_it_stands or mouth == some(moved[moved.size - 1].shape.top)))
  claim if not result { identical(self, old self) }
  claim if result { @pile == old @pile and @board.is_empty() }
  claim if result and fits_as_it_stands { @urn() == old @urn() + moved }
  claim if result and not fits_as_it_stands { @urn() == old @urn() + turned_over(moved) }

  top = @board.last() else return false
  if @mouth() is some(rim) and @underside() != some(rim) {
    if rim != @rings[top].shape.top { return false }
    @turn_over()
  }

  @stack.extend(@board)
  @board.clear()
  true
}

// The piece as it would go on the urn, if it fits.
pub fn Bench.fitted_piece(self) -> List<Ring>? {
  var next = self
  if next.put_on() { next.urn()[@stack.size..].list() } else { none }
}

// Puts the piece's lowest `count` rings back on the shelf.
pub fn Bench.return_lowest(edit self, count: Size) {
  require count <= @board.size
  claim @pile == old @pile and @rings == old @rings and @stack == old @stack
  claim @board == (old @board)[count..]

  @board.remove_range(0, count)
}

pub fn Bench.clear_board(edit self) { @return_lowest(@board.size) }
