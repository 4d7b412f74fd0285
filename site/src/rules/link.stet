// How an urn and a piece are written in a link, as in "?urn=12&wheel=6f-11&board=9-3-1f". Rings go
// by their shelf numbers, and not by their shapes, so that twins aren't mixed up.
import ./bench { Bench, RingId }
import ./choice { Choice }
import ./ring { Ring }

// What follows the page's own address.
pub fn query(chosen: Choice, bench: Bench) -> Text {
  var text = "?urn={chosen.code()}"
  if not bench.stack.is_empty() { text.add("&wheel={listed(bench, bench.stack)}") }
  if not bench.board.is_empty() { text.add("&board={listed(bench, bench.board)}") }
  text
}

fn listed(bench: Bench, ids: [RingId]) -> Text { written(entries_of(bench, ids)) }

fn entries_of(bench: Bench, ids: [RingId]) -> List<Entry> {
  require every id in ids { id < bench.pile.size }
  claim result.size == ids.size and every at, id in ids {
    result[at] == Entry { id, is_flipped: bench.rings[id] != bench.pile[id] }
  }

  ids.map(id => Entry { id, is_flipped: bench.rings[id] != bench.pile[id] })
}

fn written(entries: [Entry]) -> Text { entries.map(entry => entry.word()).join("-") }

// The bench that a link's two lists describe. Returns none if either is out of form, or no player
// could have made them from this pile.
pub fn bench_from(pile: [Ring], wheel: Str, board: Str) -> Bench? {
  // No ring is left out, added or turned to make a link fit.
  claim if result is some(bench) {
    bench.pile == pile and says(wheel, bench, bench.stack) and says(board, bench, bench.board)
  }

  (urn, piece) = (try entries_in(wheel), try entries_in(board))
  Bench.set_out(pile, ids_of(urn), ids_of(piece), flipped_in(urn) + flipped_in(piece))
}

// Whether the list is just these rings' numbers, each with an f if the ring is to be upside down.
spec fn says(list: Str, bench: Bench, ids: [RingId]) -> Bool {
  if list.is_empty() { return ids.is_empty() }
  words = list.parts('-')
  words.size == ids.size and every at, id in ids {
    words[at] == signed_decimal(id + 1) and bench.rings[id] == bench.pile[id]
      or words[at] == signed_decimal(id + 1) + "f" and bench.rings[id] == bench.pile[id].flipped()
  }
}

fn flipped_in(entries: [Entry]) -> List<RingId> {
  claim every id: RingId {
    result.has(id) == entries.has(Entry { id, is_flipped: true })
  }

  ids_of(entries.filter(entry => entry.is_flipped))
}

fn ids_of(entries: [Entry]) -> List<RingId> { entries.map(entry => entry.id) }

fn entries_in(list: Str) -> List<Entry>? {
  spec words = list.parts('-')
  claim if list.is_empty() {
    result is some(entries) and entries.is_empty()
  } else if result is some(entries) {
    entries.size == words.size and every at, entry in entries { words[at] == entry.word() }
  } else {
    any word in words {
      every entry: Entry { word != entry.word() }
    }
  }

  if list.is_empty() { return [] }
  var entries = List<Entry>()
  for word in list.split('-') { entries.push(try Entry.parse(word)) }
  entries
}

// One ring of a list, and whether it's upside down from how the potter left it.
data Entry { id: RingId, is_flipped: Bool }

fn Entry.word(self) -> Text {
  if @is_flipped { "{@id + 1}f" } else { "{@id + 1}" }
}

fn Entry.parse(word: Str) -> Entry? {
  claim every entry: Entry { (result == some(entry)) == (word == entry.word()) }

  number = try (word.strip_suffix("f") else word).to_int()
  if number < 1 { return none }
  entry = Entry { id: try RingId.of(number - 1), is_flipped: word.ends_with("f") }

  // to_int also reads "+1" and "01".
  if entry.word() == word { entry } else { none }
}

// The friend gets the sender's rings, in the same order and the same way up, and the others as the
// potter left them.
pub proof fn links_read_back(sent: Bench) {
  claim if listed(sent, sent.stack) returns wheel
      and listed(sent, sent.board) returns board
      and bench_from(sent.pile, wheel, board) returns opened {
    opened is some(bench)
      and bench.stack == sent.stack
      and bench.board == sent.board
      and every id, ring in bench.rings {
        ring == if sent.is_on_shelf(id) { sent.pile[id] } else { sent.rings[id] }
      }
  }

  spec urn = entries_of(sent, sent.stack)
  spec piece = entries_of(sent, sent.board)
  lists_read_back(urn)
  lists_read_back(piece)
  prove ids_of(urn) == sent.stack and ids_of(piece) == sent.board
  prove every id: RingId {
    (flipped_in(urn).has(id) or flipped_in(piece).has(id))
      == (not sent.is_on_shelf(id) and sent.rings[id] != sent.pile[id])
  }
}

proof fn lists_read_back(entries: [Entry]) {
  claim entries_in(written(entries)) is some(read) and read == entries

  // The hyphens are just where the words were joined, and each word stands for one entry.
  prove every entry in entries { entry.word().size > 0 and not entry.word().has('-') }
  prove every entry: Entry {
    every other: Entry {
      if entry.word() == other.word() { entry == other }
    }
  }
}
