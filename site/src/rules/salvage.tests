import ./attempt { Attempt }
import ./choice { Choice }
import ./collection

fn is_damaged(text: Str) -> Bool { read(text).is_damaged }

// What a player leaves in one puzzle: a foot of the potter's urn, with perhaps the rest of it on
// the board, and perhaps a win.
data Visit { number: collection.UrnNumber, height: u8, has_piece: Bool, has_won: Bool }

fn after_visits(visits: [Visit]) -> Progress {
  var progress = Progress()
  for visit in visits {
    chosen = Choice.numbered(visit.number)
    design = chosen.puzzle().design
    height = Int(visit.height) % (design.size + 1)
    if visit.has_won { progress.keep_win(Attempt(chosen, design, [design])) }
    piece = if visit.has_piece { design[height..] } else { design[..0] }
    progress.keep_on_wheel(Attempt(chosen, design[..height], [], piece: piece))
  }

  progress
}

type Kind = urn | piece | win

// A saved urn, piece or win, and where it is in the JSON.
data Entry { path: List<Text>, kind: Kind, code: Text, rings: List<Ring> }

fn entries(progress: Progress) -> List<Entry> {
  var found = List<Entry>()
  if progress.on_wheel is some(urn) {
    found.push(Entry { path: ["on_wheel"], kind: :urn, code: urn.code, rings: urn.rings })
  }

  for code, rings in progress.set_aside {
    found.push(Entry { path: ["set_aside", code], kind: :urn, code, rings })
  }

  for code, rings in progress.pieces {
    found.push(Entry { path: ["pieces", code], kind: :piece, code, rings })
  }

  for at, win in progress.wins {
    found.push(Entry { path: ["wins", "{at}"], kind: :win, code: win.code, rings: win.rings })
  }

  found
}

// Whether the player finds it when they open its puzzle. A piece needs its urn, even a bare one, or
// else the last win would be set out, and take the piece's rings.
fn is_kept(entry: Entry, progress: Progress) -> Bool {
  match entry.kind {
    :urn => progress.urn_left_in(entry.code) == some(entry.rings)
    :piece => progress.piece_left_in(entry.code) == entry.rings
      and progress.urn_left_in(entry.code) is not none
    :win => progress.wins.has(SavedUrn { code: entry.code, rings: entry.rings })
  }
}

type Field = cups | line | shape

type Damage =
  | all_of_it(json.Sample)
  | one_ring(at: u8, field: Field, value: json.Sample)
  | its_code(Int)

fn damaged(progress: Progress, entry: Entry, damage: Damage) -> Text {
  text = json.encode(progress)
  var tree = json.parse(text).tree()
  is_under_its_code = entry.path[0] is "set_aside" | "pieces"
  match damage {
    :all_of_it(value) => _ = tree.put_at(entry.path.map(step => step[..]), value.tree())
    :one_ring(at, field, value) => {
      var path = copy entry.path
      if not is_under_its_code { path.push("rings") }
      path.extend(["{Int(at) % max(entry.rings.size, 1)}", field.name])
      _ = tree.put_at(path.map(step => step[..]), value.tree())
    }
    // This goes through the text, since the new code may be one that's there already.
    :its_code(number) if is_under_its_code => {
      rings = json.encode(entry.rings)
      return text.replace("\"{entry.code}\":{rings}", "\"{number}\":{rings}")
    }
    :its_code(number) => {
      _ = tree.put_at((entry.path + ["code"]).map(step => step[..]), json.from_text("{number}"))
    }
  }

  tree.json()
}

// A few rings are in two piles. Under the other's code, they're just what play could have saved.
fn could_pass_for(entry: Entry, number: Int) -> Bool {
  pile = collection.numbered(collection.UrnNumber.of(number) else return false).pile
  entry.kind != :win
    and not entry.rings.is_empty()
    and entry.rings.all(ring => pile.has(ring) or pile.has(ring.flipped()))
}

test "an urn whose code has become another's gives way to the one that's from that pile" {
  (own, stray) = (collection.numbered(3).design[..1].list(), collection.numbered(2).design)
  (first, second) = each<(List<Ring>, List<Ring>)>((own, stray), (stray, own), (own, []), ([], own))
  text = each(
    json.fill(`{"set_aside": {"3": ?}, "on_wheel": {"code": "3", "rings": ?}}`, first, second),
    "\{\"set_aside\":\{\"3\":{json.encode(first)},\"3\":{json.encode(second)}}}",
  )

  expect read(text).progress?.urn_left_in("3") == some(own) and is_damaged(text)
}

test "what play has saved is read back whole, and isn't called damaged" (visits: [Visit; 5]) {
  progress = after_visits(visits)
  text = json.encode(progress)
  expect json.encode(read(text).progress) == text and not is_damaged(text)
  expect json.encode(salvaged(text)) == text
}

test "a save is damaged if it isn't an object, or has a part or a code that can't be read" {
  ring = json.encode(collection.numbered(1).design[0])
  expect is_damaged(
    each(
      "",
      "[]",
      "null",
      `{"wins":7}`,
      `{"wins":[null]}`,
      `{"wins":[{"code":"13","rings":[]}]}`,
      `{"wins":[{"code":"1"}]}`,
      `{"on_wheel":{"code":"01","rings":[]}}`,
      `{"on_wheel":{"code":"1","rings":null}}`,
      `{"set_aside":[]}`,
      `{"set_aside":{"1":null}}`,
      "\{\"set_aside\":\{\"1\":[],\"1\":[{ring}]}}",
      "\{\"pieces\":\{\"1\":[{ring}]}}",
    )
  )
}

test "a save from before there was a board, or urns set aside, isn't called damaged" {
  expect not is_damaged(each("\{}", `{"wins":[]}`, `{"on_wheel":null,"set_aside":{},"wins":[]}`))
}

test "damage to any one urn, piece or win leaves all the others" (
  visits: [Visit; 5],
  damage: Damage,
) {
  progress = after_visits(visits)
  all = entries(progress)
  for entry in all {
    if damage is :its_code(number) and could_pass_for(entry, number) { continue }
    left = read(damaged(progress, entry, damage)).progress else panic("all of it was lost")
    for other in all {
      if other != entry { expect is_kept(other, left) }
    }
  }
}

test "a save is called damaged just when reading each entry by itself would change it" (
  visits: [Visit; 5],
  damage: Damage,
) {
  progress = after_visits(visits)
  for entry in entries(progress) {
    text = damaged(progress, entry, damage)
    left = salvaged(text)
    expect json.encode(read(text).progress) == json.encode(left)
    expect is_damaged(text) == (json.try_decode<Progress>(text) != left)
  }
}
