// How an urn and a piece are written in a link, as in "?urn=12&wheel=6f-11&board=9-3-1f". Rings go
// by their shelf numbers, and not by their shapes, so that twins aren't mixed up.
import ./bench { Bench, RingId }
import ./choice { Choice }

// What follows the page's own address.
pub fn query(chosen: Choice, bench: Bench) -> Text {
  var text = "?urn={chosen.code()}"
  if not bench.stack.is_empty() { text.add("&wheel={listed(bench, bench.stack)}") }
  if not bench.board.is_empty() { text.add("&board={listed(bench, bench.board)}") }
  text
}

fn listed(bench: Bench, ids: [RingId]) -> Text {
  ids.map(id => Entry { id, is_flipped: bench.rings[id] != bench.pile[id] }.word()).join("-")
}

// One ring of a list, and whether it's upside down from how the potter left it.
data Entry { id: RingId, is_flipped: Bool }

fn Entry.word(self) -> Text {
  if @is_flipped { "{@id + 1}f" } else { "{@id + 1}" }
}
