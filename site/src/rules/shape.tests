// Adds up a thousand thin discs, with none of the algebra that `volume_below` rests on.
fn volume_by_discs(shape: Shape, rise: F64) -> F64 {
  var volume = 0.0
  for disc in 0..1000 {
    width = shape.width_at(rise * (F64(disc) + 0.5) / 1000.0)
    volume += width * width * rise / 1000.0
  }

  volume
}

test "the volume is that of the round wall that's drawn" (shape: Shape, level: Slice) {
  exact = F64(shape.volume_below(level)) / F64(unit_volume)
  expect exact.is_near(volume_by_discs(shape, F64(level) / F64(slices)), 0.001)
}

test "the wall meets both rims, and a belly swells halfway between them" {
  shape = Shape { bottom: 3, top: 5, belly: 2 }
  expect [0.0, 0.5, 1.0].map(rise => shape.width_at(rise)) == [3.0, 6.0, 5.0]
}

test "half of a straight ring's volume comes halfway up" {
  expect Shape { bottom: 4, top: 4 }.level(1, 2) == 100
}

test "half of a flaring ring's volume comes well over halfway up" {
  // A cone's volume goes by its width cubed. Halfway from 2³ to 6³ is 4.82³, which is 70.5% up.
  flare = Shape { bottom: 2, top: 6 }
  expect flare.level(1, 2) == 141
  expect flare.flipped().level(1, 2) == 58
}

test "an empty ring's level is its bottom, and a full one's is its top" (shape: Shape) {
  expect shape.level(0, 7) == 0 and shape.level(7, 7) == slices
}
