// The puzzle that's being played, and the moves that the player can make in it.
import ./pour
import ./rules/bench { Bench, RingId }
import ./rules/collection
import ./words

pub var puzzle = collection.numbered(1)
pub var bench = Bench(@puzzle.pile)
pub live urn = @bench.urn()

// Why the last move was refused. The next one clears it.
var notice: Text? = none

pub live message: Text = @notice else match pour.phase {
  :dry => words.while_building(@bench, @puzzle.jugs)
  :pouring(jug) => "Pouring the {words.jug_name(jug)}…"
  :missed(jug) => words.miss(@urn, @puzzle.jugs, jug)
  :won => "Every pour ended on a line."
}

// Every move comes through here, so no liquid is ever left in an urn that has changed.
fn move_to(take next: Bench) {
  @notice = none
  if next.urn() != @urn { pour.drain() }
  @bench = next
}

pub fn add(id: RingId) {
  var next = @bench
  if next.add(id) {
    move_to(next)
  } else if @bench.mouth() is some(mouth) {
    @notice = "That ring won't join. It has no rim of {mouth}."
  }
}

pub fn flip(id: RingId) {
  var next = @bench
  if next.flip(id) {
    move_to(next)
  } else {
    @notice = "Flipped there, its rims wouldn't join. Take it off first."
  }
}

// The rings over it come off too.
pub fn take_off(id: RingId) {
  var next = @bench
  next.cut_down_to(@bench.stack.find(id) else return)
  move_to(next)
}

pub live can_pour = not @urn.is_empty() and not pour.start.running

pub fn pour_jugs() {
  if not @can_pour { return }
  @notice = none
  pour.start(@urn, @puzzle.jugs)
}
