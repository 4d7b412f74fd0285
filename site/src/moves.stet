// The moves that the player can make. Each is tried on a copy of the bench, and then made or
// refused.
import ./game
import ./notice
import ./pour
import ./rules/bench { Bench, RingId }
import ./rules/solver
import ./sound
import ./words

fn make(take next: Bench) {
  if next.urn() != game.urn and next.urn().last() is some(top) {
    sound.clink(top)
  } else if next.piece() != game.piece and next.piece().first() is some(lowest) {
    sound.clink(lowest)
  }

  game.move_to(next)
}

fn refuse(reason: Str) {
  sound.thud()
  notice.set(reason)
}

pub fn add(id: RingId) {
  var next = game.bench
  if next.add(id) {
    make(next)
  } else if game.bench.mouth() is some(mouth) {
    refuse(words.cannot_stack(mouth))
  }
}

pub fn flip(id: RingId) {
  var next = game.bench
  if next.flip(id) { make(next) } else { refuse(words.cannot_flip) }
}

// The rings over it come off too.
pub fn take_off(id: RingId) {
  var next = game.bench
  next.cut_down_to(game.bench.stack.find(id) else return)
  make(next)
}

pub fn lift(id: RingId) {
  var next = game.bench
  if next.lift(id) {
    make(next)
  } else if game.bench.board.has(id) {
    refuse(words.already_lifted)
  } else if game.bench.underside() is some(rim) {
    refuse(words.cannot_lift(game.bench.lifted_with(id).size, rim))
  }
}

pub fn put_on() {
  if game.piece.is_empty() { return }
  var next = game.bench
  if next.put_on() {
    make(next)
  } else if game.bench.mouth() is some(mouth) {
    refuse(words.cannot_put_on(mouth))
  }
}

pub fn turn_over() {
  if game.piece.is_empty() { return }
  var next = game.bench
  next.turn_over()
  make(next)
}

// The rings under it in the piece go back too.
fn return_to_shelf(id: RingId) {
  var next = game.bench
  next.return_lowest((game.bench.board.find(id) else return) + 1)
  make(next)
}

// What a click or a tap on a ring does, wherever it's drawn.
pub fn pick(id: RingId) {
  if game.bench.stack.has(id) {
    take_off(id)
  } else if game.bench.board.has(id) {
    return_to_shelf(id)
  } else {
    add(id)
  }
}

pub fn start_over() {
  var next = game.bench
  next.cut_down_to(0)
  next.clear_board()
  make(next)
}

pub live can_hint = pour.phase is :dry | :missed(_)

// Makes one move toward a win, which can be undone like any other.
pub fn take_hint() {
  if not @can_hint { return }
  hint = solver.hint(game.bench, game.puzzle.jugs)
  explanation = words.hint(hint, game.urn.size)
  var next = game.bench
  if not solver.follow(hint, edit next) { panic("a hint's move was refused") }
  make(next)
  notice.set(explanation)
}
