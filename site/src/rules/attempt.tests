import ./collection

const beaker: List<Ring> = collection.numbered(1).design

fn pour_everything(edit attempt: Attempt) {
  attempt.begin_pour()
  while attempt.phase is :pouring(_) {
    attempt.pour_until(0)
    attempt.put_jug_down()
  }
}

test "a pour ends in a win, or at the first jug that misses" {
  (urn, ending, cups) = each(
    (beaker, Phase.won, 14),
    (beaker[..2].list(), Phase.missed(1), 14),
    (beaker[1..].list(), Phase.missed(0), 4),
  )

  var attempt = Attempt(:numbered(1), urn, [])
  pour_everything(edit attempt)
  expect attempt.phase == ending and attempt.drops == cups * 60
}

test "a jug isn't judged until its last drop is out" {
  var attempt = Attempt(:numbered(1), beaker, [])
  attempt.begin_pour()
  attempt.pour_until(1)
  attempt.put_jug_down()
  expect attempt.phase == :pouring(0) and attempt.drops == 239
}

test "a pour that carries on after the urn has changed does nothing, even if it's changed back" {
  var attempt = Attempt(:numbered(1), beaker, [])
  (whole, pile) = (copy attempt.bench, copy attempt.puzzle.pile)
  attempt.begin_pour()
  attempt.pour_until(0)
  attempt.rearrange(Bench(pile))
  attempt.rearrange(whole)
  attempt.pour_until(0)
  attempt.put_jug_down()
  expect attempt.phase == :dry and attempt.drops == 0
}

test "an urn opens fired only if it has won before, and still does" {
  expect Attempt(:numbered(1), beaker, [beaker]).phase == :won
  expect Attempt(:numbered(1), beaker, []).phase == :dry
  expect Attempt(:numbered(1), beaker[..2], [beaker[..2]]).phase == :dry
}
