// The jugs, and the bands of liquid that they leave in an urn.
import ../rules/pouring
import ../rules/puzzle
import ../rules/ring { Cups, Ring, drops_in_a_cup }
import ./profile { Profile }

// The jugs' liquids, in the order that they're poured.
pub table Liquid | color: Literal {
  honey          | "#f2b134"
  wine           | "#cf3a66"
  mint           | "#3fbd8e"
  violet         | "#9470dc"
  sky            | "#52b7ea"
  olive          | "#b0c63f"
}

claim Liquid.all.size == puzzle.most_jugs

pub fn in_jug(jug: Size) -> Liquid { Liquid.all[jug] }

pub proof fn each_jug_has_its_own_color(earlier: Size, later: Size) {
  require earlier < later < puzzle.most_jugs
  claim in_jug(earlier).color != in_jug(later).color
}

pub data Band { key liquid: Liquid, wall: Profile }

// The bands from the lowest up, once this many drops have left the jugs.
pub fn bands(urn: [Ring], jugs: [Cups], drops: Int) -> List<Band> {
  var found = List<Band>()
  for jug, cups in jugs {
    stop = pouring.stop(jugs, jug)
    (from, to) = ((stop - cups) * drops_in_a_cup, min(stop * drops_in_a_cup, drops))
    if profile.between(urn, from, to) is some(wall) {
      found.push(Band { liquid: in_jug(jug), wall })
    }
  }

  found
}

// A jug's width and height go by the cube root of what it holds.
pub fn jug_scale(cups: Cups) -> F64 { (F64(cups) / 16.0).cbrt() }

// Where the liquid leaves a `Jug`, which stands on the origin.
pub const spout_x = -36.0
pub const spout_y = -92.0

const jug_body =
  "M -36 -92 Q -8 -86 20 -91 C 12 -72 16 -66 26 -54 C 42 -34 32 -12 19 -4 L 21 0 H -21 "
    + "L -19 -4 C -32 -12 -42 -34 -26 -54 C -16 -66 -17 -78 -36 -92 Z"

// An empty jug is an outline in its color.
pub view Jug(liquid: Liquid, is_empty: Bool = false) {
  <path d="M 16 -78 C 52 -90 58 -46 30 -32" fill="none" stroke={liquid.color} stroke-width="7"/>
  if is_empty {
    <path
      d={jug_body}
      fill={liquid.color}
      fill-opacity="0.1"
      stroke={liquid.color}
      stroke-width="6"
      stroke-linejoin="round"
    />
  } else {
    <path d={jug_body} fill={liquid.color}/>
    <path d={jug_body} fill="url(#roundness)"/>
    <path d="M -18 -68 Q 0 -63 17 -68" fill="none" stroke="#fff8" stroke-width="3"/>
  }
}
