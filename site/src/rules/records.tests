fn fired(chosen: Choice) -> Attempt {
  design = chosen.puzzle().design
  Attempt(chosen, design, [design])
}

test "a win is kept once, and for its own puzzle alone" {
  var progress = Progress()
  for number in [1, 12, 1] { progress.keep_win(fired(:numbered(number))) }

  expect progress.wins.map(win => win.code) == ["12", "1"]
  for number in 1..=12 {
    wins = progress.wins_of(:numbered(number))
    expect wins == if number is 1 | 12 { [collection.numbered(number).design] } else { [] }
  }
}

test "a right urn isn't kept as a win until it has been poured" {
  var progress = Progress(), attempt = Attempt(:numbered(1), collection.numbered(1).design, [])
  progress.keep_win(attempt)
  attempt.begin_pour()
  progress.keep_win(attempt)
  expect progress.wins.is_empty()
}

test "the last fifty wins of fresh piles are kept, and winning one again makes it the newest" {
  var progress = Progress()
  for seed in List.filled_by(50, at => at) + [0] { progress.keep_win(fired(:fresh(:small, seed))) }

  progress.keep_win(fired(:numbered(1)))
  expect progress.wins.size == 51

  progress.keep_win(fired(:fresh(:small, 50)))
  forgotten = List
    .filled_by(51, at => at)
    .filter(seed => { progress.wins_of(:fresh(:small, seed)).is_empty() })

  expect forgotten == [1]
}

fn begun(chosen: Choice) -> Attempt { Attempt(chosen, chosen.puzzle().design[..2], []) }

test "the urns of the twelve and of the last fifty fresh piles are set aside" {
  var progress = Progress()
  for number in 1..=12 { progress.keep_on_wheel(begun(:numbered(number))) }

  // Going back to a pile makes it the newest, and one that's only looked at takes no place.
  for seed in List.filled_by(50, at => at) + [0, 50] {
    progress.keep_on_wheel(begun(:fresh(:small, seed)))
    progress.keep_on_wheel(Attempt(:fresh(:medium, seed), [], []))
    progress = json.decode<Progress>(json.encode(progress))
  }

  expect List.filled_by(51, at => at).filter(seed => progress.urn_left_in("small-{seed}") is none)
    == [1]
  for number in 1..=12 {
    expect progress.urn_left_in("{number}") == some(collection.numbered(number).design[..2].list())
  }
}

fn with_a_bare_wheel(chosen: Choice) -> Attempt {
  Attempt(chosen, [], [], piece: chosen.puzzle().design[..2])
}

test "a piece is set aside with its bare wheel, and counts among the fifty" {
  var progress = Progress()
  progress.keep_on_wheel(with_a_bare_wheel(:numbered(1)))
  for seed in 0..=50 {
    progress.keep_on_wheel(with_a_bare_wheel(:fresh(:small, seed)))
    progress = json.decode<Progress>(json.encode(progress))
  }

  progress.keep_on_wheel(begun(:numbered(2)))
  expect progress.urn_left_in("small-0") is none and progress.pieces.size == 51
  for chosen in [Choice.numbered(1), Choice.fresh(:small, 1), Choice.fresh(:small, 50)] {
    expect progress.urn_left_in(chosen.code()) is some([])
    expect progress.piece_left_in(chosen.code()) == chosen.puzzle().design[..2]
  }
}

test "a piece is forgotten once the board is cleared, and isn't kept with a win" {
  jar = collection.numbered(4)
  var progress = Progress()
  attempt = Attempt(:numbered(4), jar.design, [jar.design], piece: jar.pile[..1])
  progress.keep_on_wheel(attempt)
  progress.keep_win(attempt)
  expect progress.piece_left_in("4") == jar.pile[..1] and progress.wins[0].rings == jar.design
  progress.keep_on_wheel(fired(:numbered(4)))
  expect progress.pieces.is_empty()
}

test "what was saved before there was a board still opens, with no piece" {
  ring = `{"shape":{"bottom":3,"top":4,"belly":0},"cups":6,"line":4}`
  progress =
    json.decode<Progress>("\{\"on_wheel\":null,\"set_aside\":\{\"1\":[{ring}]},\"wins\":[]}")
  expect progress.urn_left_in("1") == some([Ring(3, 4, cups: 6, line: 4)].list())
  expect progress.piece_left_in("1").is_empty()
}
