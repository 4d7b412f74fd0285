// Turns rings and liquid into SVG paths. The origin is the middle of the urn's foot, and the eye is
// a little above the urn, so each level circle is drawn as an ellipse.
import ../rules/ring { Ring, drops_in_a_cup }

// One unit of a rim's size, in the picture's units.
pub const unit = 40.0

// An ellipse's height, as a share of its width.
pub const tilt = 0.15

// Each ring's wall is drawn as this many straight pieces.
const pieces = 12

// A level circle on the inside of the urn. As always in SVG, y grows downward.
pub data Circle { radius: F64, y: F64 }

// A stretch of the inside wall, as circles from the lowest up. It has at least two.
pub type Profile = List<Circle>

pub fn height(urn: [Ring]) -> F64 { urn.sum(ring => ring.height()) * unit }

fn circle_in(ring: Ring, base: F64, rise: F64) -> Circle {
  Circle { radius: ring.shape.width_at(rise) * unit / 2.0, y: -base - rise * ring.height() * unit }
}

// The wall that's wet by the liquid between two levels, which are in drops. It's none if the urn
// holds none of that liquid.
pub fn between(urn: [Ring], from: Int, to: Int) -> Profile? {
  var circles = List<Circle>(), under = 0
  for at, ring in urn {
    holds = ring.cups * drops_in_a_cup
    (low, high) = (max(from - under, 0), min(to - under, holds))
    if low < high {
      circles.append(part_of(ring, height(urn[..at]), ring.rise(low), ring.rise(high)))
    }

    under += holds
  }

  if circles.is_empty() { none } else { circles }
}

fn part_of(ring: Ring, base: F64, low: F64, high: F64) -> Profile {
  List.filled_by(
    pieces + 1,
    at => circle_in(ring, base, low + (high - low) * F64(at) / F64(pieces)),
  )
}

// A whole ring, whose bottom rim is `base` above the origin.
pub fn of_ring(ring: Ring, base: F64 = 0.0) -> Profile { part_of(ring, base, 0.0, 1.0) }

pub fn of_urn(urn: [Ring]) -> Profile {
  var circles = List<Circle>()
  for at, ring in urn { circles.append(of_ring(ring, base: height(urn[..at]))) }

  circles
}

pub fn painted_line(ring: Ring, base: F64 = 0.0) -> Circle? {
  circle_in(ring, base, ring.rise((try ring.line) * drops_in_a_cup))
}

// The lines of joined rings from the lowest up, each with its ring's place among them.
pub fn painted_lines(rings: [Ring]) -> List<(Size, Circle)> {
  var lines = List<(Size, Circle)>()
  for at, ring in rings {
    if painted_line(ring, base: height(rings[..at])) is some(line) { lines.push((at, line)) }
  }

  lines
}

pub fn top(profile: [Circle]) -> Circle { profile[profile.size - 1] }

pub fn widest(profile: [Circle]) -> F64 { profile.map(circle => circle.radius).max() else 0.0 }

pub fn Circle.widened(self, by: F64) -> Circle { Circle { radius: @radius + by, y: @y } }

pub fn point(x: F64, y: F64) -> Text { "{x.to_fixed(1)} {y.to_fixed(1)}" }

// How a path gets from one side of a circle to the other.
pub type Crossing = straight | far_side | near_side

// Goes on to the circle's right end if `side` is 1, or to its left end if it's -1.
fn cross(circle: Circle, way: Crossing, side: F64) -> Text {
  end = point(side * circle.radius, circle.y)
  if way == :straight { return "L {end}" }
  is_clockwise = (way == :far_side) == (side > 0.0)
  "A {point(circle.radius, circle.radius * tilt)} 0 0 {Int(is_clockwise)} {end}"
}

pub fn Circle.half(self, way: Crossing) -> Text {
  "M {point(-@radius, @y)} {cross(self, way, 1.0)}"
}

fn along(circles: [Circle], side: F64) -> Text {
  circles.map(circle => point(side * circle.radius, circle.y)).join(" L ")
}

// Runs up the left wall, over the top, down the right wall and back along the bottom.
pub fn outline(profile: [Circle], top_way: Crossing, bottom_way: Crossing) -> Text {
  "M {along(profile, -1.0)} {cross(top(profile), top_way, 1.0)} "
    + "L {along(profile.reversed(), 1.0)} {cross(profile[0], bottom_way, -1.0)} Z"
}

// The two edges that show where a wall has been sawn through.
pub fn cut_edges(profile: [Circle], thickness: F64) -> Text {
  edge = profile + profile.reversed().map(circle => circle.widened(thickness))
  "M {along(edge, -1.0)} Z M {along(edge, 1.0)} Z"
}

// The top of the far half of a wall.
pub fn far_rim(circle: Circle, thickness: F64) -> Text {
  outline([circle, circle.widened(thickness)], :far_side, :far_side)
}
