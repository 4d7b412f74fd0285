// A finished urn, whole again, with a glaze so clear that its bands show through.
import math { pi }
import ../rules/ring { Cups, Ring, drops_in_a_cup }
import ../rules/pouring
import ./liquids
import ./ornaments
import ./profile { Circle, Profile, tilt }

const glaze_thickness = 5.0

fn outside(wall: [Circle]) -> Profile { wall.map(circle => circle.widened(glaze_thickness)) }

// `turn` is in radians.
pub view FiredUrn(urn: [Ring], jugs: [Cups], turn: F64) {
  live wall = outside(profile.of_urn(urn))
  live ring_walls = List.filled_by(
    urn.size,
    at => outside(profile.of_ring(urn[at], base: profile.height(urn[..at]))),
  )
  live handles = [turn + pi / 2.0, turn - pi / 2.0]

  for at, angle in @handles key at {
    if not ornaments.is_near(angle) { <Handle path={ornaments.handle(@wall, angle)}/> }
  }
  <Body urn={urn} jugs={jugs} wall={@wall}/>
  for at, ring_wall in @ring_walls key at {
    <Hoop circle={ring_wall[0]}/>
    for place, transform in ornaments.frieze(ring_wall, turn) key place {
      <path class="gilding" d={ornaments.motif(urn[at])} transform={transform}/>
    }
  }
  <Lip circle={profile.top(@wall)}/>
  for at, angle in @handles key at {
    if ornaments.is_near(angle) { <Handle path={ornaments.handle(@wall, angle)}/> }
  }
}

view Body(urn: [Ring], jugs: [Cups], wall: [Circle]) {
  live bands = liquids.bands(urn, jugs, pouring.capacity(urn) * drops_in_a_cup)
  live foot = wall[0].widened(4.0)

  <path
    class="foot"
    d={profile.outline(
      [Circle { radius: @foot.radius + 10.0, y: 10.0 }, @foot],
      :far_side,
      :near_side,
    )}
  />
  <path class="glaze" d={profile.outline(wall, :far_side, :near_side)}/>
  for band in @bands {
    surface = profile.top(band.wall)
    <g fill={band.liquid.color}>
      <path class="band" d={profile.outline(band.wall, :straight, :near_side)}/>
      <ellipse class="surface" cy={surface.y} rx={surface.radius} ry={surface.radius * tilt}/>
    </g>
    <path class="met-line" d={surface.half(:near_side)}/>
  }
  <path fill="url(#roundness)" d={profile.outline(wall, :near_side, :near_side)}/>
}

// The joint between two rings.
view Hoop(circle: Circle) {
  <path class="hoop" d={circle.half(:near_side)}/>
}

view Lip(circle: Circle) {
  <ellipse class="clay-edge" cy={circle.y} rx={circle.radius} ry={circle.radius * tilt}/>
  <ellipse class="clay" cy={circle.y} rx={circle.radius} ry={circle.radius * tilt}/>
}

view Handle(path: Str) {
  <path class="clay-edge" d={path}/>
  <path class="clay" d={path}/>
}
