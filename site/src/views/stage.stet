// The niche where the urn stands on the potter's wheel.
import ../game
import ../pictures/cutaway { Cutaway, RimStamp }
import ../pictures/profile
import ../pour
import ../rules/pouring
import ../rules/ring { Ring, drops_in_a_cup }
import ./pouring_jug { Contents, PouringJug }
import ./turning_urn { TurningUrn }

// The tallest that an urn is drawn. Until it's finished, there has to be room over it for a jug.
live headroom = if pour.phase == :won { 540.0 } else { 465.0 }

// The zoom suits the potter's urn, so that it only changes if the player builds a taller one.
live zoom = min(1.35, @headroom / max(profile.height(game.puzzle.design), profile.height(game.urn)))

pub view Stage() {
  <svg class="stage" viewBox="-260 -600 520 650" role="img" aria-label="The urn">
    <g class="zoom" style.scale="{@zoom}">
      <Wheel/>
      if pour.phase == :won { <TurningUrn/> } else { <OpenUrn/> }
    </g>
  </svg>
}

// The urn while it's being built and tried, with its near half cut away.
view OpenUrn() {
  if game.urn.first() is some(lowest) { <Floor ring={lowest}/> }
  for at, id in game.bench.stack key id {
    <g transform="translate(0 {-profile.height(game.urn[..at])})">
      <g class="stacked-ring" on.click={game.take_off(id)}><Cutaway ring={game.urn[at]}/></g>
    </g>
  }
  <Contents/>
  <LineTags urn={game.urn}/>
  if pour.phase is :pouring(jug) {
    <PouringJug key={jug} jug={jug} zoom={@zoom}/>
  } else if game.bench.mouth() is some(size) {
    <MouthStamp size={size}/>
  }
}

view Wheel() {
  <g class="wheel" transform="translate(0 10)">
    <path class="wheel-side" d="M -165 0 v 14 a 165 25 0 0 0 330 0 v -14 Z"/>
    <ellipse class="wheel-top" rx="165" ry="25"/>
    for radius in [50.0, 90.0, 130.0] key "{radius}" {
      <ellipse class="groove" rx={radius} ry={radius * profile.tilt}/>
    }
  </g>
}

// A slab of clay closes the bottom of the first ring.
view Floor(ring: Ring) {
  live rim = profile.of_ring(ring)[0]
  live half_width = @rim.radius + cutaway.wall_thickness

  <path class="floor" d={@rim.half(:far_side)}/>
  <rect class="slab" x={-@half_width} width={2.0 * @half_width} height="10" rx="2"/>
}

// The level of each line. A tag is the same size at any zoom.
view LineTags(urn: [Ring]) {
  for at, ring in urn key at {
    line = profile.painted_line(ring, base: profile.height(urn[..at])) else continue
    level = pouring.line_level(urn, at) else continue
    if pour.drops > level * drops_in_a_cup { <path class="drowned-line" d={line.half(:straight)}/> }
    <g
      class="line-tag"
      class.met={is_met(level)}
      transform="translate({line.radius + cutaway.wall_thickness} {line.y}) scale({1.0 / @zoom})"
    >
      <path d="M 4 0 h 22"/>
      <rect x="26" y="-14" width="44" height="28" rx="6"/>
      <text x="48">"{level}"</text>
    </g>
  }
}

fn is_met(level: Int) -> Bool {
  jugs = game.puzzle.jugs
  for jug in 0..jugs.size {
    if pouring.stop(jugs, jug) == level { return pour.state_of(jug) == :met }
  }

  false
}

view MouthStamp(size: Int) {
  live far_rim = profile.height(game.urn) + F64(size) * profile.unit / 2.0 * profile.tilt

  <RimStamp size={size} x={0.0} y={-@far_rim - 8.0 / @zoom} scale={1.1 / @zoom} is_lit/>
}
