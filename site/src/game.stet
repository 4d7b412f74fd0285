// The puzzle that's being played, and the moves that the player can make in it.
import ./rules/bench { Bench, RingId }
import ./rules/collection

pub var puzzle = collection.numbered(1)
pub var bench = Bench(@puzzle.pile)
pub live urn = @bench.urn()

pub fn add(id: RingId) { _ = @bench.add(id) }

pub fn flip(id: RingId) { _ = @bench.flip(id) }

// The rings over it come off too.
pub fn take_off(id: RingId) { @bench.cut_down_to(@bench.stack.find(id) else return) }
