const neck = Ring(4, 2, cups: 4, line: 3)
const stem = Ring(2, 2, cups: 2)
const bowl = Ring(2, 5, cups: 9, line: 4)

expect turned_over([neck, stem, bowl])
  == [Ring(5, 2, cups: 9, line: 5), stem, Ring(2, 4, cups: 4, line: 1)]

expect figures([neck, stem, bowl]) == [3, 7, 5]
expect figures([stem, Ring(2, 3, cups: 5)]) == [7]

test "a piece's forms are both ways up, with flips only of rings whose rims are equal" {
  band = Ring(5, 5, cups: 7, line: 2)
  (rings, flipped) = ([stem, bowl, band].list(), [stem, bowl, band.flipped()].list())
  expect forms(rings)[..2] == [rings, turned_over(rings)]
  expect Set.of(forms(rings)) == Set.of([rings, flipped, turned_over(rings), turned_over(flipped)])
}
