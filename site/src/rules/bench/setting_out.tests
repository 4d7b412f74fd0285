test "rebuilding stops at a ring that's not in the pile, is used up or doesn't join" {
  for wrong in [Ring(4, 4, cups: 9), flare.flipped(), shoulder] {
    expect Bench.rebuilt(pile, [flare, wrong, barrel]).urn() == [flare]
  }
}

test "a saved piece stops at a ring that's not in the pile, is in use or doesn't join" {
  for wrong in [Ring(4, 4, cups: 9), barrel, flare.flipped(), hoop] {
    var bench = Bench.rebuilt(pile, [barrel])
    bench.lay_piece([flare, wrong, shoulder.flipped()])
    expect bench.piece() == [flare] and bench.urn() == [barrel]
  }
}
