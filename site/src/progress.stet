// What the browser keeps between visits. Urns are saved as their rings, and are stacked again by
// the rules when they're read, so nothing here has to be trusted.
import json { Json }
import storage
import ./rules/bench { Bench }
import ./rules/choice { Choice }
import ./rules/pouring
import ./rules/ring { Ring }

data SavedUrn { code: Text, rings: List<Ring> }
SavedUrn is Json

// The newest win is last.
data Progress { on_wheel: SavedUrn? = none, wins: List<SavedUrn> = [] }
Progress is Json

// The wins of fresh piles would otherwise add up until the browser's storage was full.
const most_fresh_wins = 50

live saved = storage.slot("measuring-urn", Progress {})

pub fn last_played() -> Choice? { choice.parse((try @saved.value.on_wheel).code) }

// The urn that was left on the wheel, if it belongs to this puzzle.
pub fn on_wheel(chosen: Choice) -> List<Ring>? {
  urn = try @saved.value.on_wheel
  if urn.code == chosen.code() { urn.rings } else { none }
}

pub fn keep_on_wheel(chosen: Choice, rings: [Ring]) {
  urn = SavedUrn { code: chosen.code(), rings }
  @saved.change(it => it.on_wheel = urn)
}

// The urns that have won this puzzle, with the newest last.
pub fn wins(chosen: Choice) -> List<List<Ring>> {
  urns = @saved.value.wins.filter(win => win.code == chosen.code())
  if urns.is_empty() { return [] }
  puzzle = chosen.puzzle()
  urns
    .map(win => Bench.rebuilt(puzzle.pile, win.rings).urn())
    .filter(urn => pouring.wins(urn, puzzle.jugs))
}

pub fn keep_win(chosen: Choice, rings: [Ring]) {
  urn = SavedUrn { code: chosen.code(), rings }
  @saved.change(it => {
    it.wins.retain(other => other != urn)
    it.wins.push(urn)
    if it.wins.count(is_fresh) > most_fresh_wins and it.wins.find_where(is_fresh) is some(oldest) {
      _ = it.wins.remove(oldest)
    }
  })
}

fn is_fresh(urn: SavedUrn) -> Bool { choice.parse(urn.code) is some(:fresh(_, _)) }
