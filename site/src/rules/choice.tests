test "the collection is played in order, and then fresh piles follow" {
  expect Choice.numbered(11).next(5) == :numbered(12)
  expect Choice.numbered(12).next(5) == :fresh(:large, 5)
  expect Choice.fresh(:small, 1).next(5) == :fresh(:small, 5)
}
