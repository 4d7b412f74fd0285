// The page's address says which puzzle is open, so that it can be shared, and Back works. A link
// from Share also lists an urn and a piece.
import router
import ./game
import ./notice
import ./progress
import ./rules/choice { Choice }
import ./rules/link
import ./words

live asked_code = router.query("urn") else ""
live wheel = router.query("wheel") else ""
live board = router.query("board") else ""
live has_lists = not (@wheel.is_empty() and @board.is_empty())

task follow_address {
  restart on router.url

  // An address is only ever replaced by the last line here, so its puzzle is open already.
  if router.arrival != :replaced {
    was_damaged = progress.drop_damage()
    notice.set(open_what_it_names())
    if was_damaged { notice.warn_of_damage() }
  }

  // The lists stay just as long as their urn is only being looked at. After that, a reload would
  // put it back in place of the player's.
  if @has_lists or choice.parse(@asked_code) is none {
    await until not game.is_only_looking
    router.replace("?urn={game.chosen.code()}")
  }
}

// Returns what there is to say about it.
fn open_what_it_names() -> Text? {
  asked = choice.parse(@asked_code) else {
    game.open(progress.last_played() else Choice.numbered(1))
    return if @asked_code.is_empty() { none } else { words.broken_link(game.puzzle.name) }
  }

  game.open(asked)
  if not @has_lists { return none }
  linked = link.bench_from(game.puzzle.pile, @wheel, @board) else return words.unreadable_link
  would_replace_own = game.has_begun and game.changes_urn_or_piece(linked)
  game.look_at(linked)
  words.linked_urn(would_replace_own)
}
