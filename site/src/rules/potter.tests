import ./pouring

test "a fresh pile has its full count of rings and jugs, and can be won" (
  size: PileSize,
  seed: Seed,
) {
  set_time_limit(120s)
  thrown = throw(size, seed, "A pile")
  expect thrown.pile.size == size.rings + size.spares and thrown.jugs.size == size.lines
  urn = Bench.rebuilt(thrown.pile, thrown.design).urn()
  expect urn == thrown.design and pouring.wins(urn, thrown.jugs)

  // A ring outside these heights wouldn't look right on the shelf.
  expect thrown.pile.all(ring => 1.0 < ring.height() < 3.2)
}
