// How an urn and a piece are written in a link, as in "?urn=12&wheel=6f-11&board=9-3-1f". Rings go
// by their shelf numbers, and not by their shapes, so that twins aren't mixed up.
import ./bench { Bench, RingId }
import ./choice { Choice }
import ./ring { Ring }

// What follows the page's own address.
pub fn query(chosen: Choice, bench: Bench) -> Text {
  var text = "?urn={chosen.code()}"
  if not bench.stack.is_empty() { text.add("&wheel={listed(bench, bench.stack)}") }
  if not bench.board.is_empty() { text.add("&board={listed(bench, bench.board)}") }
  text
}

fn listed(bench: Bench, ids: [RingId]) -> Text {
  ids.map(id => Entry { id, is_flipped: bench.rings[id] != bench.pile[id] }.word()).join("-")
}

// The bench that a link's two lists describe. Returns none if either is out of form, or no player
// could have made them from this pile.
pub fn bench_from(pile: [Ring], wheel: Str, board: Str) -> Bench? {
  (urn, piece) = (try entries_in(wheel), try entries_in(board))
  flipped = (urn + piece).filter(entry => entry.is_flipped)
  Bench.set_out(pile, ids_of(urn), ids_of(piece), ids_of(flipped))
}

fn ids_of(entries: [Entry]) -> List<RingId> { entries.map(entry => entry.id) }

fn entries_in(list: Str) -> List<Entry>? {
  if list.is_empty() { return [] }
  var entries = List<Entry>()
  for word in list.split('-') { entries.push(try Entry.parse(word)) }
  entries
}

// One ring of a list, and whether it's upside down from how the potter left it.
data Entry { id: RingId, is_flipped: Bool }

fn Entry.word(self) -> Text {
  if @is_flipped { "{@id + 1}f" } else { "{@id + 1}" }
}

fn Entry.parse(word: Str) -> Entry? {
  number = try (word.strip_suffix("f") else word).to_int()
  if number < 1 { return none }
  entry = Entry { id: try RingId.of(number - 1), is_flipped: word.ends_with("f") }

  // to_int also reads "+1" and "01".
  if entry.word() == word { entry } else { none }
}
