// A puzzle, the urn that's being made for it, and the liquid in that urn. They're one value, so
// that no handler can change the urn and leave the liquid behind.
import ./bench { Bench }
import ./choice { Choice }
import ./makeable
import ./pouring { landing, stop }
import ./puzzle { Puzzle }
import ./ring { Ring, drops_in_a_cup }

pub type Phase = dry | pouring(jug: Size) | missed(jug: Size) | won

pub type Attempt {
  pub readonly chosen: Choice,
  pub readonly puzzle: Puzzle,
  pub readonly bench: Bench,
  pub readonly phase: Phase,
  pub readonly drops: Int,             // All that has left the jugs, including any that spilled.
  poured_into: ProofOnly<List<Ring>>,  // The urn as it stood when the first jug was tipped.
}
  claim @puzzle == @chosen.puzzle() and @bench.pile == @puzzle.pile
  // There's no liquid, and no verdict, for any urn but the one that was poured into.
  claim if @phase == :dry { @drops == 0 } else { @bench.urn() == @poured_into }
  // A jug is tipped only once all those before it have ended on lines.
  claim if @phase is :pouring(jug) | :missed(jug) {
    jug < @puzzle.jugs.size and every earlier in 0..jug {
      landing(@bench.urn(), stop(@puzzle.jugs, earlier)) == :on_line
    }
  }
  // What has been poured is all of those jugs, and no more than all of this one.
  claim if @phase is :pouring(jug) {
    0 <= stop(@puzzle.jugs, jug) * drops_in_a_cup - @drops <= @puzzle.jugs[jug] * drops_in_a_cup
  }
  claim if @phase is :missed(jug) {
    @drops == stop(@puzzle.jugs, jug) * drops_in_a_cup
      and landing(@bench.urn(), stop(@puzzle.jugs, jug)) != :on_line
  }
  // Only an urn that wins is fired.
  claim if @phase == :won { pouring.wins(@bench.urn(), @puzzle.jugs) }

// Opens a puzzle with as much of `urn` and `piece` as its pile allows. If the urn is among those
// that have won it before, it needn't be poured again.
pub fn Attempt.new(
  chosen: Choice,
  urn: [Ring],
  earlier_wins: [List<Ring>],
  piece: [Ring] = [],
) -> Attempt {
  claim result.chosen == chosen and result.phase is :dry | :won
  claim if makeable.can_be_stacked(result.puzzle.pile, urn) { result.bench.urn() == urn }
  claim if makeable.can_be_set_out(result.puzzle.pile, urn, piece) { result.bench.piece() == piece }
  claim (result.phase == :won)
    == (earlier_wins.has(result.bench.urn())
      and pouring.wins(result.bench.urn(), result.puzzle.jugs))

  puzzle = chosen.puzzle()
  var bench = Bench.rebuilt(puzzle.pile, urn)
  proof makeable.a_piece_that_was_set_out_fits(puzzle.pile, urn, piece)
  bench.lay_piece(piece)
  has_won = earlier_wins.has(bench.urn()) and pouring.wins(bench.urn(), puzzle.jugs)
  phase: Phase = if has_won { :won } else { :dry }
  Attempt { chosen, puzzle, bench, phase, drops: 0, poured_into: proof_only(bench.urn()) }
}

// Changing the urn drains it. A move on the shelf or the board doesn't.
pub fn Attempt.rearrange(edit self, take next: Bench) {
  require next.pile == @puzzle.pile
  claim @chosen == old @chosen and @bench == next
  claim if next.urn() == old @bench.urn() {
    @phase == old @phase and @drops == old @drops
  } else {
    @phase == :dry and @drops == 0
  }

  if next.urn() != @bench.urn() {
    @phase = :dry
    @drops = 0
  }

  @bench = next
}

// Empties the urn, and tips the first jug.
pub fn Attempt.begin_pour(edit self) {
  claim @chosen == old @chosen and @bench == old @bench
  claim @phase == :pouring(0) and @drops == 0

  @poured_into = proof_only(@bench.urn())
  @phase = :pouring(0)
  @drops = 0
}

// Pours from the tipped jug until this many drops are left in it.
pub fn Attempt.pour_until(edit self, left: Int) {
  require if @phase is :pouring(jug) { 0 <= left <= @puzzle.jugs[jug] * drops_in_a_cup }
  claim @chosen == old @chosen and @bench == old @bench and @phase == old @phase
  claim if @phase is :pouring(jug) { @drops == stop(@puzzle.jugs, jug) * drops_in_a_cup - left }

  if @phase is :pouring(jug) { @drops = stop(@puzzle.jugs, jug) * drops_in_a_cup - left }
}

// Judges the tipped jug once it's empty, and tips the next if it ended on a line.
pub fn Attempt.put_jug_down(edit self) {
  claim @chosen == old @chosen and @bench == old @bench and @drops == old @drops
  claim match old @phase {
    :pouring(jug) if @drops == stop(@puzzle.jugs, jug) * drops_in_a_cup => @phase == :missed(jug)
      or @phase == if jug + 1 == @puzzle.jugs.size { :won } else { :pouring(jug + 1) }
    else => @phase == old @phase
  }

  :pouring(jug) = @phase else return
  level = stop(@puzzle.jugs, jug)
  if @drops < level * drops_in_a_cup { return }
  @phase = if landing(@bench.urn(), level) != :on_line {
    :missed(jug)
  } else if jug + 1 < @puzzle.jugs.size {
    :pouring(jug + 1)
  } else {
    :won
  }
}
