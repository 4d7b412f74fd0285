// A ring with its near half sawn off, so that its line and the liquid can be seen.
import ../rules/ring { Ring }
import ./profile

pub const wall_thickness = 10.0

// The gradients that every picture shares. They're drawn once.
pub view Glazes() {
  <svg class="glazes" aria-hidden="true">
    <defs>
      <linearGradient id="hollow">
        <stop offset="0" stop-color="#b99872"/>
        <stop offset="0.2" stop-color="#e6d0ae"/>
        <stop offset="0.62" stop-color="#fcf2dd"/>
        <stop offset="1" stop-color="#dcc19b"/>
      </linearGradient>
      <linearGradient id="roundness">
        <stop offset="0" stop-color="#000" stop-opacity="0.28"/>
        <stop offset="0.24" stop-color="#fff" stop-opacity="0.22"/>
        <stop offset="0.5" stop-color="#fff" stop-opacity="0"/>
        <stop offset="1" stop-color="#000" stop-opacity="0.36"/>
      </linearGradient>
    </defs>
  </svg>
}

pub view Cutaway(ring: Ring) {
  live wall = profile.of_ring(ring)

  <path class="hollow" fill="url(#hollow)" d={profile.outline(@wall, :far_side, :far_side)}/>
  <path class="far-rim" d={profile.far_rim(profile.top(@wall), wall_thickness)}/>
  if profile.painted_line(ring) is some(line) {
    <path class="paint" d={line.half(:far_side)}/>
    <path class="paint-level" d={line.half(:straight)}/>
  }
  <path class="cut-edge" d={profile.cut_edges(@wall, wall_thickness)}/>
}

// Joined rings, from the lowest up.
pub view Cutaways(rings: [Ring]) {
  for at, ring in rings key at {
    <g transform="translate(0 {-profile.height(rings[..at])})"><Cutaway ring={ring}/></g>
  }
}

// A rim's size, on a round stamp.
pub view RimStamp(size: Int, x: F64, y: F64, scale: F64 = 1.0, is_lit: Bool = false) {
  <g class="rim-stamp" class.lit={is_lit} transform="translate({x} {y}) scale({scale})">
    <circle r="14"/>
    <text>"{size}"</text>
  </g>
}
