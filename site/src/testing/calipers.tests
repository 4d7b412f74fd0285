// Measures an urn by adding up thin discs, to say where its parts should be drawn. It uses none of
// the code in rules/ or pictures/. Heights run upward from the foot, in the picture's units.
import ../rules/ring { Ring }

const discs = 500

// A cup is a column 20 in radius and 200 high. No volume here is multiplied by pi.
const cup = 80_000.0

fn radius_in(ring: Ring, rise: F64) -> F64 {
  straight = F64(ring.shape.bottom) * (1.0 - rise) + F64(ring.shape.top) * rise
  20.0 * (straight + F64(ring.shape.belly) * (1.0 - (2.0 * rise - 1.0).powi(2)))
}

fn disc_areas(ring: Ring) -> List<F64> {
  List.filled_by(discs, disc => radius_in(ring, (F64(disc) + 0.5) / F64(discs)).powi(2))
}

fn height_of(ring: Ring) -> F64 { F64(ring.cups) * cup * F64(discs) / disc_areas(ring).sum() }

pub fn height(urn: [Ring]) -> F64 { urn.sum(height_of) }

// How high this many cups come. If they'd spill, it's the urn's height.
pub fn level(urn: [Ring], cups: Int) -> F64 {
  var reached = 0.0, left = F64(cups) * cup
  for ring in urn {
    thickness = height_of(ring) / F64(discs)
    for area in disc_areas(ring) {
      if left <= area * thickness { return reached + left / area }
      left -= area * thickness
      reached += thickness
    }
  }

  reached
}

// The radius inside the urn, at this height.
pub fn radius(urn: [Ring], at: F64) -> F64 {
  lowest = height_of(urn[0])
  if at <= lowest or urn.size == 1 { return radius_in(urn[0], at / lowest) }
  radius(urn[1..], at - lowest)
}

// Whether something that's drawn at `y` is where this many cups come to. The page rounds a level
// down by up to a two-hundredth of its ring, which is under 0.64, and writes it to a tenth.
pub fn is_at_level(y: F64, urn: [Ring], cups: Int) -> Bool { -0.06 < level(urn, cups) + y < 0.7 }

test "the calipers agree with sums done by hand" {
  urn: List<Ring> = [Ring(4, 4, cups: 6), Ring(4, 5, cups: 7)]
  expect height(urn).is_near(75.0 + 68.85, 0.01) and level(urn, 4).is_near(50.0, 0.01)

  // Two of the cone's seven cups reach a width of ∛(4³ + 61 × 2/7), which is 4.334.
  expect radius(urn, level(urn, 8)).is_near(86.69, 0.01)
}
