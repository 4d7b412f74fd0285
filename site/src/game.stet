// The puzzle that's being played, and the moves that the player can make in it.
import router
import extra/undo
import ./notice
import ./pour
import ./progress
import ./rules/attempt { Attempt }
import ./rules/bench { Bench, RingId }
import ./rules/choice { Choice }
import ./rules/link
import ./rules/potter { Seed }
import ./rules/solver
import ./sound
import ./words

pub var current = Attempt(Choice.numbered(1), [], [])
var history = undo.History<Bench>.new()

// The attempt changes at every frame of a pour, so views follow these parts of it.
pub live chosen = @current.chosen
pub live puzzle = @current.puzzle
pub live bench = @current.bench
pub live urn = @bench.urn()
pub live piece = @bench.piece()

// The seed of the next fresh pile. It's drawn ahead of time, so that a plain link can lead there.
pub var next_seed: Seed = 0

live linked_wheel = router.query("wheel") else ""
live linked_board = router.query("board") else ""
live has_linked_urn = not (@linked_wheel.is_empty() and @linked_board.is_empty())

// The address says which puzzle is open, so that it can be shared, and Back works.
task follow_address {
  restart on router.url

  // That's only ever make_address_plain's doing, so its puzzle is open already.
  if router.arrival == :replaced { return }

  was_damaged = progress.drop_damage()
  code = router.query("urn") else ""
  if choice.parse(code) is some(asked) {
    open(asked)
    if @has_linked_urn { show_linked_urn() }
  } else {
    open(progress.last_played() else Choice.numbered(1))
    if not code.is_empty() { notice.set(words.broken_link(@puzzle.name)) }
    make_address_plain()
  }

  if was_damaged { notice.warn_of_damage() }
}

fn make_address_plain() { router.replace("?urn={@chosen.code()}") }

// A puzzle opens as it was left, or else with the urn that last won it.
fn open(asked: Choice) {
  stop_pouring()
  wins = progress.wins(asked)
  @current = Attempt(
    asked,
    progress.urn_left_in(asked) else (wins.last() else []),
    wins,
    piece: progress.piece_left_in(asked),
  )
  @next_seed = Random.below(100_000)
  @history.clear()
  notice.clear()
  progress.keep_on_wheel(@current)
}

// This saves nothing, so that a look at a friend's urn doesn't cost the player their own.
fn show_linked_urn() {
  linked = link.bench_from(@puzzle.pile, @linked_wheel, @linked_board) else {
    notice.set(words.unreadable_link)
    make_address_plain()
    return
  }

  has_begun = not (@urn.is_empty() and @piece.is_empty())
  if has_begun and linked != @bench { @history.record(@bench) }
  notice.set(words.linked_urn(has_begun and changes_urn_or_piece(linked)))
  @current.rearrange(linked)
}

// Rings that are just alike count as the same, as they do in what's saved.
fn changes_urn_or_piece(next: Bench) -> Bool { next.urn() != @urn or next.piece() != @piece }

// Any link has to leave the address, or a reload would put its urn back in place of this one.
fn keep_urn() {
  progress.keep_on_wheel(@current)
  if @has_linked_urn { make_address_plain() }
}

fn show(take next: Bench) {
  is_only_looking = @has_linked_urn and not changes_urn_or_piece(next)
  notice.clear()
  @current.rearrange(next)
  if @current.phase == :dry { stop_pouring() }
  if not is_only_looking { keep_urn() }
}

fn move_to(take next: Bench) {
  if next != @bench { @history.record(@bench) }
  if next.urn() != @urn and next.urn().last() is some(top) {
    sound.clink(top)
  } else if next.piece() != @piece and next.piece().first() is some(lowest) {
    sound.clink(lowest)
  }

  show(next)
}

fn refuse(reason: Str) {
  sound.thud()
  notice.set(reason)
}

pub fn add(id: RingId) {
  var next = @bench
  if next.add(id) {
    move_to(next)
  } else if @bench.mouth() is some(mouth) {
    refuse(words.cannot_stack(mouth))
  }
}

pub fn flip(id: RingId) {
  var next = @bench
  if next.flip(id) { move_to(next) } else { refuse(words.cannot_flip) }
}

// The rings over it come off too.
pub fn take_off(id: RingId) {
  var next = @bench
  next.cut_down_to(@bench.stack.find(id) else return)
  move_to(next)
}

pub fn lift(id: RingId) {
  var next = @bench
  if next.lift(id) {
    move_to(next)
  } else if @bench.board.has(id) {
    refuse(words.already_lifted)
  } else if @bench.underside() is some(rim) {
    refuse(words.cannot_lift(@bench.lifted_with(id).size, rim))
  }
}

pub fn put_on() {
  if @piece.is_empty() { return }
  var next = @bench
  if next.put_on() {
    move_to(next)
  } else if @bench.mouth() is some(mouth) {
    refuse(words.cannot_put_on(mouth))
  }
}

pub fn turn_over() {
  if @piece.is_empty() { return }
  var next = @bench
  next.turn_over()
  move_to(next)
}

// The rings under it in the piece go back too.
fn return_to_shelf(id: RingId) {
  var next = @bench
  next.return_lowest((@bench.board.find(id) else return) + 1)
  move_to(next)
}

// What a click or a tap on a ring does, wherever it's drawn.
pub fn pick(id: RingId) {
  if @bench.stack.has(id) {
    take_off(id)
  } else if @bench.board.has(id) {
    return_to_shelf(id)
  } else {
    add(id)
  }
}

pub fn start_over() {
  var next = @bench
  next.cut_down_to(0)
  next.clear_board()
  move_to(next)
}

pub live can_undo = @history.can_undo()

pub fn undo_move() {
  var earlier = @bench
  if @history.undo(edit earlier) { show(earlier) }
}

// Makes one move toward a win, which can be undone like any other.
pub fn take_hint() {
  if not @can_hint { return }
  hint = solver.hint(@bench, @puzzle.jugs)
  explanation = words.hint(hint, @urn.size)
  var next = @bench
  if not solver.follow(hint, edit next) { panic("a hint's move was refused") }
  move_to(next)
  notice.set(explanation)
}

pub live can_hint = pour.phase is :dry | :missed(_)
pub live can_pour = not @urn.is_empty() and not pour_jugs.running

pub action pour_jugs() {
  skip if running

  if @urn.is_empty() { return }
  notice.clear()
  @current.begin_pour()
  await pour.play()

  // A move that was refused during the pour mustn't hide how it ended.
  notice.clear()
  if @current.phase != :won { return }
  progress.keep_win(@current)
  if @has_linked_urn { keep_urn() }
}

// pour.stet takes these two steps, each at its time.
pub fn pour_until(left: Int) { @current.pour_until(left) }

pub fn put_jug_down() { @current.put_jug_down() }

fn stop_pouring() {
  pour_jugs.stop()
  pour.stop_stream()
}
