// The urn while it's being built and tried, with its near half cut away. Its labels undo the
// stage's zoom, so they keep their size as it grows. Only the tags are also enlarged on a small
// screen.
import ../game
import ../hand
import ../pictures/cutaway { Cutaways, RimStamp }
import ../pictures/profile
import ../pictures/staging { Scale }
import ../pictures/tags { Tag }
import ../pour
import ../rules/ring { Ring }
import ./joined_rings { JoinedRings }
import ./line_tag { LineTag }
import ./pouring_jug { Contents, PouringJug }

pub view OpenUrn(scale: Scale) {
  live previewed: List<Ring>? = if pour.phase is :pouring(_) { none } else { hand.offered }

  // The preview's tags are laid out with the urn's, so that none covers another.
  live all_tags = tags.laid_out(game.urn + (@previewed else []), scale)

  if game.urn.first() is some(lowest) { <Floor ring={lowest}/> }
  <JoinedRings ids={game.bench.stack} rings={game.urn}/>
  <Contents/>
  for tag in @all_tags {
    if tag.at < game.urn.size { <LineTag tag={tag} scale={scale}/> }
  }
  if pour.phase is :pouring(jug) {
    <PouringJug key={jug} jug={jug} zoom={scale.zoom}/>
  } else if @previewed is some(rings) {
    <Preview rings={rings} all_tags={@all_tags} scale={scale}/>
  } else if game.bench.mouth() is some(size) {
    <MouthStamp size={size} zoom={scale.zoom}/>
  }
}

// A slab of clay closes the bottom of the first ring.
view Floor(ring: Ring) {
  live rim = profile.of_ring(ring)[0]
  live half_width = @rim.radius + cutaway.wall_thickness

  <path class="floor" d={@rim.half(:far_side)}/>
  <rect class="slab" x={-@half_width} width={2.0 * @half_width} height="10" rx="2"/>
}

// Where a ring or the piece would go, and where its lines would be.
view Preview(rings: [Ring], all_tags: [Tag], scale: Scale) {
  <g class="preview">
    <g class="faint" transform="translate(0 {-profile.height(game.urn)})">
      <Cutaways rings={rings}/>
    </g>
    for tag in all_tags {
      if tag.at >= game.urn.size { <LineTag tag={tag} scale={scale}/> }
    }
  </g>
}

view MouthStamp(size: Int, zoom: F64) {
  live far_rim = profile.height(game.urn) + F64(size) * profile.unit / 2.0 * profile.tilt

  <RimStamp size={size} x={0.0} y={-@far_rim - 8.0 / zoom} scale={1.2 / zoom} is_lit/>
}
