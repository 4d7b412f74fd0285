// The urns and pieces that are kept between visits. They're saved as their rings, and are stacked
// again by the rules when they're opened, so nothing here has to be trusted. salvage.stet reads
// them.
import json { Json }
import ./attempt { Attempt }
import ./bench { Bench }
import ./choice { Choice }
import ./collection
import ./makeable
import ./pouring
import ./ring { Ring }

pub data SavedUrn { code: Text, rings: List<Ring> }
SavedUrn is Json

// The newest win is last, and so is the urn that was set aside most lately.
pub type Progress {
  pub readonly on_wheel: SavedUrn? = none,                // For the puzzle that was played last.
  pub readonly set_aside: Map<Text, List<Ring>> = Map(),  // For the others, by their codes.
  pub readonly wins: List<SavedUrn> = [],
  pub readonly pieces: Map<Text, List<Ring>> = Map(),  // For those of either kind that have one.
}
  claim every method { keeps_the_other_urns(old self, self) }

// Playing one puzzle never costs the player an urn or a piece that they've begun in another, unless
// that's a fresh pile and fifty urns have been set aside.
spec fn keeps_the_other_urns(was: Progress, now: Progress) -> Bool {
  every code: Text {
    if was.urn_left_in(code) is some(rings)
        and not (rings.is_empty() and was.piece_left_in(code).is_empty()) {
      now.urn_left_in(code) == some(rings) and now.piece_left_in(code) == was.piece_left_in(code)
        or now.on_wheel is some(played) and played.code == code
        or is_fresh(code) and was.set_aside.size >= 50
    }
  }
}

pub Progress is Json

// The urns of fresh piles would otherwise add up until the browser's storage was full.
const most_fresh_wins = 50
const most_fresh_set_aside = 50

pub fn Progress.new() -> Progress { Progress {} }

// salvage.stet puts together what's left of a damaged save with this.
internal fn Progress.of(
  on_wheel: SavedUrn?,
  take set_aside: Map<Text, List<Ring>>,
  take wins: List<SavedUrn>,
  take pieces: Map<Text, List<Ring>>,
) -> Progress {
  Progress { on_wheel, set_aside, wins, pieces }
}

fn urn_of(attempt: Attempt) -> SavedUrn {
  claim result.code == attempt.chosen.code() and result.rings == attempt.bench.urn()

  SavedUrn { code: attempt.chosen.code(), rings: attempt.bench.urn() }
}

// The urn as it stood when the puzzle with this code was last played.
pub fn Progress.urn_left_in(self, code: Str) -> List<Ring>? {
  if @on_wheel is some(urn) and urn.code == code { return urn.rings }
  @set_aside.get(code)
}

pub fn Progress.piece_left_in(self, code: Str) -> List<Ring> { @pieces.get(code) else [] }

pub fn Progress.keep_on_wheel(edit self, attempt: Attempt) {
  claim @on_wheel == some(urn_of(attempt)) and @wins == old @wins
  claim @piece_left_in(attempt.chosen.code()) == attempt.bench.piece()

  urn = urn_of(attempt)
  if @on_wheel is some(left) and (not left.rings.is_empty() or @pieces.has(left.code)) {
    @set_aside[left.code] = left.rings
  }

  @set_aside.retain((code, _) => code != urn.code)
  @pieces.retain((code, _) => code != urn.code)
  if not attempt.bench.board.is_empty() { @pieces[urn.code] = attempt.bench.piece() }
  @on_wheel = urn

  fresh_codes = @set_aside.keys().filter(code => is_fresh(code))
  if fresh_codes.size > most_fresh_set_aside {
    @set_aside.retain((code, _) => code != fresh_codes[0])
    @pieces.retain((code, _) => code != fresh_codes[0])
  }
}

// Does nothing unless the attempt's urn has been fired.
pub fn Progress.keep_win(edit self, attempt: Attempt) {
  claim @on_wheel == old @on_wheel
  claim if attempt.phase == :won {
    @wins.last() == some(urn_of(attempt))
  } else {
    @wins == old @wins
  }

  claim every win in @wins { win == urn_of(attempt) or (old @wins).has(win) }

  // Nothing ever pushes a win out of the cabinet, and no win goes until there are fifty.
  claim every win in old @wins { is_fresh(win.code) or @wins.has(win) }
  claim every win in old @wins { @wins.has(win) or (old @wins).size >= 50 }

  if attempt.phase != :won { return }
  urn = urn_of(attempt)
  @wins.retain(other => other != urn)
  fresh_count = @wins.count(win => is_fresh(win.code)) + Int(is_fresh(urn.code))
  if fresh_count > most_fresh_wins and @wins.find_where(win => is_fresh(win.code)) is some(oldest) {
    _ = @wins.remove(oldest)
  }

  @wins.push(urn)
}

fn is_fresh(code: Str) -> Bool { choice.parse(code) is some(:fresh(_, _)) }

// Whatever is_fresh lets off above, it isn't one of the twelve.
pub proof fn the_twelve_are_never_fresh(number: collection.UrnNumber) {
  claim not is_fresh(Choice.numbered(number).code())
}

// The urns that have won this puzzle, with the newest last.
pub fn Progress.wins_of(self, chosen: Choice) -> List<List<Ring>> {
  claim every urn in result { pouring.wins(urn, chosen.puzzle().jugs) }

  // No true win that's been saved is passed over.
  claim every win in @wins {
    if win.code == chosen.code()
        and makeable.can_be_stacked(chosen.puzzle().pile, win.rings)
        and pouring.wins(win.rings, chosen.puzzle().jugs) {
      result.has(win.rings)
    }
  }

  urns = @wins.filter(win => win.code == chosen.code())
  if urns.is_empty() { return [] }
  puzzle = chosen.puzzle()
  urns
    .map(win => Bench.rebuilt(puzzle.pile, win.rings).urn())
    .filter(urn => pouring.wins(urn, puzzle.jugs))
}
