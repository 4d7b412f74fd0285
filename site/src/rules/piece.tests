const neck = Ring(4, 2, cups: 4, line: 3)
const stem = Ring(2, 2, cups: 2)
const bowl = Ring(2, 5, cups: 9, line: 4)

expect turned_over([neck, stem, bowl])
  == [Ring(5, 2, cups: 9, line: 5), stem, Ring(2, 4, cups: 4, line: 1)]

expect figures([neck, stem, bowl]) == [3, 7, 5]
expect figures([stem, Ring(2, 3, cups: 5)]) == [7]
