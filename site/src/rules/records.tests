fn fired(chosen: Choice) -> Attempt {
  design = chosen.puzzle().design
  Attempt(chosen, design, [design])
}

test "a win is kept once, and for its own puzzle alone" {
  var progress = Progress()
  for number in [1, 12, 1] { progress.keep_win(fired(:numbered(number))) }

  expect progress.wins.map(win => win.code) == ["12", "1"]
  for number in 1..=12 {
    wins = progress.wins_of(:numbered(number))
    expect wins == if number is 1 | 12 { [collection.numbered(number).design] } else { [] }
  }
}

test "a right urn isn't kept as a win until it has been poured" {
  var progress = Progress(), attempt = Attempt(:numbered(1), collection.numbered(1).design, [])
  progress.keep_win(attempt)
  attempt.begin_pour()
  progress.keep_win(attempt)
  expect progress.wins.is_empty()
}

test "the last fifty wins of fresh piles are kept, and winning one again makes it the newest" {
  var progress = Progress()
  for seed in List.filled_by(50, at => at) + [0] { progress.keep_win(fired(:fresh(:small, seed))) }

  progress.keep_win(fired(:numbered(1)))
  expect progress.wins.size == 51

  progress.keep_win(fired(:fresh(:small, 50)))
  forgotten = List
    .filled_by(51, at => at)
    .filter(seed => { progress.wins_of(:fresh(:small, seed)).is_empty() })

  expect forgotten == [1]
}

fn begun(chosen: Choice) -> Attempt { Attempt(chosen, chosen.puzzle().design[..2], []) }

test "the urns of the twelve and of the last fifty fresh piles are set aside" {
  var progress = Progress()
  for number in 1..=12 { progress.keep_on_wheel(begun(:numbered(number))) }

  // Going back to a pile makes it the newest, and one that's only looked at takes no place.
  for seed in List.filled_by(50, at => at) + [0, 50] {
    progress.keep_on_wheel(begun(:fresh(:small, seed)))
    progress.keep_on_wheel(Attempt(:fresh(:medium, seed), [], []))
    progress = json.decode<Progress>(json.encode(progress))
  }

  expect List.filled_by(51, at => at).filter(seed => progress.urn_left_in("small-{seed}") is none)
    == [1]
  for number in 1..=12 {
    expect progress.urn_left_in("{number}") == some(collection.numbered(number).design[..2].list())
  }
}

fn with_a_bare_wheel(chosen: Choice) -> Attempt {
  Attempt(chosen, [], [], piece: chosen.puzzle().design[..2])
}

test "a piece is set aside with its bare wheel, and counts among the fifty" {
  var progress = Progress()
  progress.keep_on_wheel(with_a_bare_wheel(:numbered(1)))
  for seed in 0..=50 {
    progress.keep_on_wheel(with_a_bare_wheel(:fresh(:small, seed)))
    progress = json.decode<Progress>(json.encode(progress))
  }

  progress.keep_on_wheel(begun(:numbered(2)))
  expect progress.urn_left_in("small-0") is none and progress.pieces.size == 51
  for chosen in [Choice.numbered(1), Choice.fresh(:small, 1), Choice.fresh(:small, 50)] {
    expect progress.urn_left_in(chosen.code()) is some([])
    expect progress.piece_left_in(chosen.code()) == chosen.puzzle().design[..2]
  }
}

test "a piece is forgotten once the board is cleared, and isn't kept with a win" {
  jar = collection.numbered(4)
  var progress = Progress()
  attempt = Attempt(:numbered(4), jar.design, [jar.design], piece: jar.pile[..1])
  progress.keep_on_wheel(attempt)
  progress.keep_win(attempt)
  expect progress.piece_left_in("4") == jar.pile[..1] and progress.wins[0].rings == jar.design
  progress.keep_on_wheel(fired(:numbered(4)))
  expect progress.pieces.is_empty()
}

test "what was saved before there was a board still opens, with no piece" {
  ring = `{"shape":{"bottom":3,"top":4,"belly":0},"cups":6,"line":4}`
  progress =
    json.decode<Progress>("\{\"on_wheel\":null,\"set_aside\":\{\"1\":[{ring}]},\"wins\":[]}")
  expect progress.urn_left_in("1") == some([Ring(3, 4, cups: 6, line: 4)].list())
  expect progress.piece_left_in("1").is_empty()
}

// What a player leaves in one puzzle: a foot of the potter's urn, with perhaps the rest of it on
// the board, and perhaps a win.
data Visit { number: collection.UrnNumber, height: u8, has_piece: Bool, has_won: Bool }

fn after_visits(visits: [Visit]) -> Progress {
  var progress = Progress()
  for visit in visits {
    chosen = Choice.numbered(visit.number)
    design = chosen.puzzle().design
    height = Int(visit.height) % (design.size + 1)
    if visit.has_won { progress.keep_win(fired(chosen)) }
    piece = if visit.has_piece { design[height..] } else { design[..0] }
    progress.keep_on_wheel(Attempt(chosen, design[..height], [], piece: piece))
  }

  progress
}

type Kind = urn | piece | win

// A saved urn, piece or win, and where it is in the JSON.
data Entry { path: List<Text>, kind: Kind, code: Text, rings: List<Ring> }

fn entries(progress: Progress) -> List<Entry> {
  var found = List<Entry>()
  if progress.on_wheel is some(urn) {
    found.push(Entry { path: ["on_wheel"], kind: :urn, code: urn.code, rings: urn.rings })
  }

  for code, rings in progress.set_aside {
    found.push(Entry { path: ["set_aside", code], kind: :urn, code, rings })
  }

  for code, rings in progress.pieces {
    found.push(Entry { path: ["pieces", code], kind: :piece, code, rings })
  }

  for at, win in progress.wins {
    found.push(Entry { path: ["wins", "{at}"], kind: :win, code: win.code, rings: win.rings })
  }

  found
}

// Whether the player finds it when they open its puzzle. A piece needs its urn, even a bare one, or
// else the last win would be set out, and take the piece's rings.
fn is_kept(entry: Entry, progress: Progress) -> Bool {
  match entry.kind {
    :urn => progress.urn_left_in(entry.code) == some(entry.rings)
    :piece => progress.piece_left_in(entry.code) == entry.rings
      and progress.urn_left_in(entry.code) is not none
    :win => progress.wins.has(SavedUrn { code: entry.code, rings: entry.rings })
  }
}

type Field = cups | line | shape

type Damage =
  | all_of_it(json.Sample)
  | one_ring(at: u8, field: Field, value: json.Sample)
  | its_code(Int)

fn damaged(progress: Progress, entry: Entry, damage: Damage) -> Text {
  text = json.encode(progress)
  var tree = json.parse(text).tree()
  is_under_its_code = entry.path[0] is "set_aside" | "pieces"
  match damage {
    :all_of_it(value) => _ = tree.put_at(entry.path.map(step => step[..]), value.tree())
    :one_ring(at, field, value) => {
      var path = copy entry.path
      if not is_under_its_code { path.push("rings") }
      path.extend(["{Int(at) % max(entry.rings.size, 1)}", field.name])
      _ = tree.put_at(path.map(step => step[..]), value.tree())
    }
    // This goes through the text, since the new code may be one that's there already.
    :its_code(number) if is_under_its_code => {
      rings = json.encode(entry.rings)
      return text.replace("\"{entry.code}\":{rings}", "\"{number}\":{rings}")
    }
    :its_code(number) => {
      _ = tree.put_at((entry.path + ["code"]).map(step => step[..]), json.from_text("{number}"))
    }
  }

  tree.json()
}

// A few rings are in two piles. Under the other's code, they're just what play could have saved.
fn could_pass_for(entry: Entry, number: Int) -> Bool {
  pile = collection.numbered(collection.UrnNumber.of(number) else return false).pile
  entry.kind != :win
    and not entry.rings.is_empty()
    and entry.rings.all(ring => pile.has(ring) or pile.has(ring.flipped()))
}

test "an urn whose code has become another's gives way to the one that's from that pile" {
  (own, stray) = (collection.numbered(3).design[..1].list(), collection.numbered(2).design)
  (first, second) = each<(List<Ring>, List<Ring>)>((own, stray), (stray, own), (own, []), ([], own))
  text = each(
    json.fill(`{"set_aside": {"3": ?}, "on_wheel": {"code": "3", "rings": ?}}`, first, second),
    "\{\"set_aside\":\{\"3\":{json.encode(first)},\"3\":{json.encode(second)}}}",
  )

  expect read(text)?.urn_left_in("3") == some(own) and is_damaged(text)
}

test "what play has saved is read back whole, and isn't called damaged" (visits: [Visit; 5]) {
  progress = after_visits(visits)
  text = json.encode(progress)
  expect json.encode(read(text)) == text and not is_damaged(text)
}

test "a save is damaged if it isn't an object, or has a part or a code that can't be read" {
  ring = json.encode(collection.numbered(1).design[0])
  expect is_damaged(
    each(
      "",
      "[]",
      "null",
      `{"wins":7}`,
      `{"wins":[null]}`,
      `{"wins":[{"code":"13","rings":[]}]}`,
      `{"wins":[{"code":"1"}]}`,
      `{"on_wheel":{"code":"01","rings":[]}}`,
      `{"on_wheel":{"code":"1","rings":null}}`,
      `{"set_aside":[]}`,
      `{"set_aside":{"1":null}}`,
      "\{\"set_aside\":\{\"1\":[],\"1\":[{ring}]}}",
      "\{\"pieces\":\{\"1\":[{ring}]}}",
    )
  )
}

test "a save from before there was a board, or urns set aside, isn't called damaged" {
  expect not is_damaged(each("\{}", `{"wins":[]}`, `{"on_wheel":null,"set_aside":{},"wins":[]}`))
}

test "damage to any one urn, piece or win leaves all the others" (
  visits: [Visit; 5],
  damage: Damage,
) {
  progress = after_visits(visits)
  all = entries(progress)
  for entry in all {
    if damage is :its_code(number) and could_pass_for(entry, number) { continue }
    left = read(damaged(progress, entry, damage)) else panic("all of it was lost")
    for other in all {
      if other != entry { expect is_kept(other, left) }
    }
  }
}
