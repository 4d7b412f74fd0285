// The handles and the gilding of a finished urn. A round urn looks the same from every side, so
// these are what show that it's turning. An angle of 0 faces the eye.
import math { tau }
import ../rules/ring { Ring }
import ./profile { Circle, point, tilt }

// Where a point on a circle appears in the picture.
fn project(circle: Circle, angle: F64) -> Text {
  point(circle.radius * angle.sin(), circle.y + circle.radius * tilt * angle.cos())
}

pub fn is_near(angle: F64) -> Bool { angle.cos() > 0.0 }

// A handle leaves the wall just under the mouth, and loops out to rejoin it lower down.
pub fn handle(wall: [Circle], angle: F64) -> Text {
  mouth = profile.top(wall)
  drop = min(-mouth.y * 0.5, 210.0)
  beside = wall.filter(circle => mouth.y + 14.0 <= circle.y <= mouth.y + 14.0 + drop)
  (upper, lower) = (profile.top(beside), beside[0])
  reach = profile.widest(beside) + 78.0
  "M {project(upper, angle)} C {project(Circle { radius: reach, y: upper.y - 14.0 }, angle)} "
    + "{project(Circle { radius: reach + 10.0, y: lower.y - drop * 0.35 }, angle)} {project(lower, angle)}"
}

// Each kind of ring has its own motif, which is drawn round the origin.
table motif_for(is_bellied: Bool, is_straight: Bool) -> Str {
  true  | _     => "M -15 9 C -6 9 -10 -10 2 -10 C 12 -10 12 3 4 3 C 0 3 0 -3 3 -3 M 2 9 H 15"
  false | true  => "M -14 10 V -10 H 9 V 3 H -2 V -3 M -14 10 H 15"
  false | false => "M 0 13 C -9 4 -8 -6 0 -14 C 8 -6 9 4 0 13 V -3 M -15 0 h 0.1 M 15 0 h 0.1"
}

pub fn motif(ring: Ring) -> Str {
  motif_for(ring.shape.belly > 0, ring.shape.bottom == ring.shape.top)
}

// The SVG transforms that lay a row of motifs round the middle of a ring's wall, on its near side.
pub fn frieze(wall: [Circle], turn: F64) -> List<Text> {
  middle = wall[wall.size / 2]
  (under, over) = (wall[wall.size / 2 - 1], wall[wall.size / 2 + 1])
  lean = (under.radius - over.radius) / (under.y - over.y)
  count = (middle.radius * tau / 40.0).to_int_clamped(6, 24)

  var transforms = List<Text>()
  for at in 0..count {
    angle = turn + tau * F64(at) / F64(count)
    if not is_near(angle) { continue }
    across = "{angle.cos().to_fixed(3)} {(-tilt * angle.sin()).to_fixed(3)}"
    down = "{(lean * angle.sin()).to_fixed(3)} {(1.0 + lean * tilt * angle.cos()).to_fixed(3)}"
    transforms.push("matrix({across} {down} {project(middle, angle)})")
  }

  transforms
}
