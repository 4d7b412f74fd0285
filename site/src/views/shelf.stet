// The pile of rings. Each has its own place on the shelf, which it keeps while it's in use.
import icons { Icon }
import ../game
import ../hand
import ../moves
import ../pictures/cutaway { Cutaway, RimStamp }
import ../pictures/profile
import ../rules/bench { RingId }
import ../rules/ring { Ring }

pub view Shelf() {
  <ul class="shelf" aria-label="Rings">
    for id, ring in game.bench.rings key id { <Place key={game.chosen} id={id} ring={ring}/> }
  </ul>
}

view Place(id: RingId, ring: Ring) {
  var has_flipped = false
  live is_stacked = game.bench.stack.has(id)
  live is_lifted = game.bench.board.has(id)
  live is_here = game.bench.is_on_shelf(id)
  live is_misfit = @is_here and game.bench.fitted(id) is none
  live verb = if @is_stacked { "Take off" } else if @is_lifted { "Return" } else { "Stack" }

  <li class.stacked={@is_stacked} class.lifted={@is_lifted} class.misfit={@is_misfit}>
    <button
      class="plain ring"
      aria-label="{@verb} ring {id + 1}"
      aria-description={describe(ring)}
      on.pointerdown={hand.press(id, event)}
      on.pointerenter={if not event.touch { hand.point_at(id) }}
      on.pointerleave={hand.point_at(none)}
      on.click={moves.pick(id)}
    >
      <RingCard
        key={ring}
        is_flipping={@has_flipped}
        ring={ring}
        wanted_rim={if @is_here { game.bench.mouth() } else { none }}
      />
    </button>
    if @is_stacked {
      <span class="whereabouts"><span class="roomy">"In the "</span>"urn"</span>
    } else if @is_lifted {
      <span class="whereabouts"><span class="roomy">"On the "</span>"board"</span>
    }
    // Some rings are the same either way up.
    if ring.flipped() != ring {
      <button
        class="plain flip"
        class.stuck={not game.bench.can_flip(id)}
        aria-label="Flip ring {id + 1}"
        on.click={
          if game.bench.can_flip(id) { @has_flipped = true }
          moves.flip(id)
        }
      >
        <Icon name={icons.arrow_up_down}/>
      </button>
    }
    <button
      class="plain lift"
      class.stuck={@is_lifted}
      aria-label="Lift ring {id + 1}"
      on.click={moves.lift(id)}
    >
      "Lift"
    </button>
  </li>
}

fn describe(ring: Ring) -> Text {
  line = if ring.line is some(cups) { "a line {cups} up" } else { "no line" }
  "Rim {ring.shape.bottom} below and {ring.shape.top} above. It holds {ring.cups} cups, and has {line}."
}

// A ring with its rims' sizes over and under it, and its cups beside it.
view RingCard(ring: Ring, wanted_rim: Int?, is_flipping: Bool) {
  live height = profile.height([ring])

  <svg viewBox="-175 -108 376 206" aria-hidden="true">
    <g transform="translate(0 {@height / 2.0})">
      <g class="clay" class.flipping={is_flipping}><Cutaway ring={ring}/></g>
      <RimStamp
        size={ring.shape.top}
        x={0.0}
        y={-@height - 28.0}
        scale={1.45}
        is_lit={wanted_rim == ring.shape.top}
      />
      <RimStamp
        size={ring.shape.bottom}
        x={0.0}
        y={12.0}
        scale={1.45}
        is_lit={wanted_rim == ring.shape.bottom}
      />
      <CupGauge ring={ring}/>
    </g>
  </svg>
}

// The cups that a ring holds. If it has a line, those over it and under it are counted apart.
view CupGauge(ring: Ring) {
  live x = profile.widest(profile.of_ring(ring)) + 42.0

  if ring.line is some(under) and profile.painted_line(ring) is some(line) {
    <g class="split" transform="translate({@x} {line.y})">
      <text class="cups" y="-21">"{ring.cups - under}"</text>
      <path d="M -19 0 h 38"/>
      <text class="cups" y="23">"{under}"</text>
      <text class="unit" y="48">"cups"</text>
    </g>
  } else {
    <g transform="translate({@x} {-profile.height([ring]) / 2.0})">
      <text class="cups" y="-6">"{ring.cups}"</text>
      <text class="unit" y="19">"cups"</text>
    </g>
  }
}
