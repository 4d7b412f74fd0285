// A ring holds a whole number of cups, and its line is painted at a whole number too. The potter
// gets that right by throwing each ring to just the height that its shape needs.
import json { Json }
import ./shape { Belly, Rim, Shape }

pub type Cups = Int where 1 <= it <= 20

// Liquid is counted in drops, so that a pour can be shown partway through a cup.
pub const drops_in_a_cup = 60

// A cup fills a straight ring that's one unit wide to this height.
const cup_height = 5.0

// `line` is how many cups lie under the painted line, if the ring has one.
pub data Ring { shape: Shape, cups: Cups, line: Cups? = none } where (line else 0) < cups
Ring is Json

pub fn Ring.new(bottom: Rim, top: Rim, cups: Cups, belly: Belly = 0, line: Cups? = none) -> Ring {
  Ring { shape: Shape { bottom, top, belly }, cups, line }
}

pub fn Ring.is_painted(self) -> Bool { @line is not none }

pub fn Ring.flipped(self) -> Ring {
  claim result.cups == @cups and result.shape.volume() == @shape.volume()
  claim result.shape.bottom == @shape.top and result.shape.top == @shape.bottom

  // The paint doesn't move, so what was under the line is now over it.
  claim result.is_painted() == @is_painted()
  claim if @line is some(line) { result.line == some(@cups - line) }

  line: Cups? = if @line is some(under) { @cups - under } else { none }
  Ring { shape: @shape.flipped(), cups: @cups, line }
}

pub proof fn two_flips_change_nothing(ring: Ring) { claim ring.flipped().flipped() == ring }

// In the same units as the rims.
pub fn Ring.height(self) -> F64 {
  F64(@cups) * cup_height * F64(shape.unit_volume) / F64(@shape.volume())
}

// How far up the ring this much liquid comes, from 0 at the bottom rim to 1 at the top.
pub fn Ring.rise(self, drops: Int) -> F64 {
  F64(@shape.level(drops, @cups * drops_in_a_cup)) / F64(shape.slices)
}
