fn fired(chosen: Choice) -> Attempt {
  design = chosen.puzzle().design
  Attempt(chosen, design, [design])
}

test "a win is kept once, and for its own puzzle alone" {
  var progress = Progress()
  for number in [1, 12, 1] { progress.keep_win(fired(:numbered(number))) }

  expect progress.wins.map(win => win.code) == ["12", "1"]
  for number in 1..=12 {
    wins = progress.wins_of(:numbered(number))
    expect wins == if number is 1 | 12 { [collection.numbered(number).design] } else { [] }
  }
}

test "a right urn isn't kept as a win until it has been poured" {
  var progress = Progress(), attempt = Attempt(:numbered(1), collection.numbered(1).design, [])
  progress.keep_win(attempt)
  attempt.begin_pour()
  progress.keep_win(attempt)
  expect progress.wins.is_empty()
}

test "the last fifty wins of fresh piles are kept, and winning one again makes it the newest" {
  var progress = Progress()
  for seed in List.filled_by(50, at => at) + [0] { progress.keep_win(fired(:fresh(:small, seed))) }

  progress.keep_win(fired(:numbered(1)))
  expect progress.wins.size == 51

  progress.keep_win(fired(:fresh(:small, 50)))
  forgotten = List
    .filled_by(51, at => at)
    .filter(seed => { progress.wins_of(:fresh(:small, seed)).is_empty() })

  expect forgotten == [1]
}

fn begun(chosen: Choice) -> Attempt { Attempt(chosen, chosen.puzzle().design[..2], []) }

test "the urns of the twelve and of the last fifty fresh piles are set aside" {
  var progress = Progress()
  for number in 1..=12 { progress.keep_on_wheel(begun(:numbered(number))) }

  // Going back to a pile makes it the newest, and one that's only looked at takes no place.
  for seed in List.filled_by(50, at => at) + [0, 50] {
    progress.keep_on_wheel(begun(:fresh(:small, seed)))
    progress.keep_on_wheel(Attempt(:fresh(:medium, seed), [], []))
    progress = json.decode<Progress>(json.encode(progress))
  }

  expect List.filled_by(51, at => at).filter(seed => progress.urn_left_in("small-{seed}") is none)
    == [1]
  for number in 1..=12 {
    expect progress.urn_left_in("{number}") == some(collection.numbered(number).design[..2].list())
  }
}
