// The geometry of a round ring. It's all in whole numbers, so that it can be proved exactly.
import json { Json }

// The width across a rim.
pub type Rim = Int where 2 <= it <= 6

// How much wider a ring is, halfway up, than it would be if its wall ran straight.
pub type Belly = Int where 0 <= it <= 2

// Heights inside a ring are counted in slices, which are thinner than a pixel on the page.
pub const slices = 200
pub type Slice = Int where 0 <= it <= slices

// The wall is a parabola from one rim to the other, spun round the ring's axis.
pub data Shape { bottom: Rim, top: Rim, belly: Belly = 0 }
Shape is Json

pub fn Shape.flipped(self) -> Shape { Shape { bottom: @top, top: @bottom, belly: @belly } }

// `rise` runs from 0 at the bottom rim to 1 at the top.
pub fn Shape.width_at(self, rise: F64) -> F64 {
  F64(@bottom) + F64(@top - @bottom) * rise + 4.0 * F64(@belly) * rise * (1.0 - rise)
}

// The volume of a ring that's one unit high and one unit wide, in the units of `volume_below`.
pub const unit_volume = 30 * slices.pow(5)

// The volume under a level, if the ring were one unit high. A round slice's area goes by the square
// of its width, so this is the integral of that square, scaled until no fraction is left.
pub fn Shape.volume_below(self, level: Slice) -> Int {
  // The width at a rise of t is a + b t + c t².
  (a, b, c) = (@bottom, @top - @bottom + 4 * @belly, -4 * @belly)
  (s, n) = (level, slices)
  30 * a * a * s * n * n * n * n
    + 30 * a * b * s * s * n * n * n
    + 10 * (b * b + 2 * a * c) * s * s * s * n * n
    + 15 * b * c * s * s * s * s * n
    + 6 * c * c * s * s * s * s * s
}

pub fn Shape.volume(self) -> Int {
  claim result > 0

  @volume_below(slices)
}

// What was under a level is over it once the ring is flipped, so the whole volume stays the same.
pub proof fn flipping_keeps_the_volume(shape: Shape, level: Slice) {
  claim shape.flipped().volume() == shape.volume()
  claim shape.volume_below(level) + shape.flipped().volume_below(slices - level) == shape.volume()
}

// Every slice holds something, so an amount of liquid has just one level.
pub proof fn higher_holds_more(shape: Shape, level: Slice) {
  require level < slices
  claim shape.volume_below(level) < shape.volume_below(level + 1)
}

// Where the liquid stands when it fills `part` out of `whole` of the ring's volume.
pub fn Shape.level(self, part: Int, whole: Int) -> Slice {
  require 0 <= part <= whole and whole > 0

  // The liquid fills every slice under its level, and doesn't fill the next one.
  claim @volume_below(result) * whole <= @volume() * part
  claim result == slices or @volume() * part < @volume_below(result + 1) * whole

  if part == whole { return slices }
  var filled: Slice = 0, unfilled: Slice = slices
  while unfilled - filled > 1 {
    middle = (filled + unfilled) / 2
    if @volume_below(middle) * whole <= @volume() * part {
      filled = middle
    } else {
      unfilled = middle
    }
  }

  filled
}
