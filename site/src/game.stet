// The puzzle that's being played. Every change to it comes through here, where it's saved.
import extra/undo
import ./notice
import ./pour
import ./progress
import ./rules/attempt { Attempt }
import ./rules/bench { Bench }
import ./rules/choice { Choice }
import ./rules/potter { Seed }

pub var current = Attempt(Choice.numbered(1), [], [])
var history = undo.History<Bench>.new()

// The attempt changes at every frame of a pour, so views follow these parts of it.
pub live chosen = @current.chosen
pub live puzzle = @current.puzzle
pub live bench = @current.bench
pub live urn = @bench.urn()
pub live piece = @bench.piece()
pub live has_begun = not (@urn.is_empty() and @piece.is_empty())

// Whether the urn and the piece are still a link's. Nothing is saved while they are, so that a look
// at a friend's urn doesn't cost the player their own. A change to either ends it, as does a win.
pub var is_only_looking = false

// The seed of the next fresh pile. It's drawn ahead of time, so that a plain link can lead there.
pub var next_seed: Seed = 0

// A puzzle opens as it was left, or else with the urn that last won it.
pub fn open(asked: Choice) {
  stop_pouring()
  wins = progress.wins(asked)
  @current = Attempt(
    asked,
    progress.urn_left_in(asked) else (wins.last() else []),
    wins,
    piece: progress.piece_left_in(asked),
  )
  @next_seed = Random.below(100_000)
  @history.clear()
  keep_as_own()
}

// Sets out a link's rings over the player's own, which Undo brings back.
pub fn look_at(take linked: Bench) {
  if @has_begun and linked != @bench { @history.record(@bench) }
  @is_only_looking = true
  show(linked)
}

// Rings that are just alike count as the same, as they do in what's saved.
pub fn changes_urn_or_piece(next: Bench) -> Bool { next.urn() != @urn or next.piece() != @piece }

fn show(take next: Bench) {
  @current.rearrange(next)
  if @current.phase == :dry { stop_pouring() }
}

fn keep_as_own() {
  @is_only_looking = false
  progress.keep_on_wheel(@current)
}

// What every move comes to, and Undo too.
fn play(take next: Bench) {
  is_own = not @is_only_looking or changes_urn_or_piece(next)
  notice.clear()
  show(next)
  if is_own { keep_as_own() }
}

pub fn move_to(take next: Bench) {
  if next != @bench { @history.record(@bench) }
  play(next)
}

pub live can_undo = @history.can_undo()

pub fn undo_move() {
  var earlier = @bench
  if @history.undo(edit earlier) { play(earlier) }
}

pub live can_pour = not @urn.is_empty() and not pour_jugs.running

pub action pour_jugs() {
  skip if running

  if @urn.is_empty() { return }
  notice.clear()
  @current.begin_pour()
  await pour.play()

  // A move that was refused during the pour mustn't hide how it ended.
  notice.clear()
  if @current.phase != :won { return }
  progress.keep_win(@current)
  if @is_only_looking { keep_as_own() }
}

// pour.stet takes these two steps, each at its time.
pub fn pour_until(left: Int) { @current.pour_until(left) }

pub fn put_jug_down() { @current.put_jug_down() }

fn stop_pouring() {
  pour_jugs.stop()
  pour.stop_stream()
}
