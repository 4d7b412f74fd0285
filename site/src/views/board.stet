// The board beside the wheel, and the piece that stands on it.
import ../game
import ../hand
import ../moves
import ../pictures/cutaway { RimStamp }
import ../pictures/gauge
import ../pictures/profile
import ../words
import ./joined_rings { JoinedRings }

// The tallest that a piece is drawn.
const headroom = 320.0
const closest_zoom = 0.5

live zoom = headroom / max(profile.height(game.piece), headroom / closest_zoom)

pub view Board() {
  <section
    class="board"
    aria-label="The board"
    class.target={hand.carried is not none and hand.carried_over == :board}
  >
    <p class="sr-only" aria-live="polite">{words.describe_piece(game.bench)}</p>
    <svg
      viewBox="-85 -368 225 412"
      preserveAspectRatio="xMidYMax"
      aria-hidden="true"
      on.pointerdown={hand.press(game.bench.board.first() else return, event, is_on_ring: false)}
    >
      <rect class="plank" x="-78" y="3" width="211" height="14" rx="3"/>
      if game.piece.is_empty() {
        <text class="invitation" x="27" y="-110">"Lift rings"</text>
        <text class="invitation" x="27" y="-72">"to the board"</text>
      } else {
        <Piece/>
      }
    </svg>
    // These aren't `disabled`, which would lose the keyboard's place once the piece was put on.
    <div class="moves">
      <button
        class="plain"
        aria-disabled={game.piece.is_empty()}
        aria-description={words.if_put_on(game.bench)}
        on.pointerenter={if not event.touch { hand.point_at_put_on(true) }}
        on.pointerleave={hand.point_at_put_on(false)}
        on.focus={hand.point_at_put_on(true)}
        on.blur={hand.point_at_put_on(false)}
        on.click={moves.put_on()}
      >
        "Put on"
      </button>
      <button class="plain" aria-disabled={game.piece.is_empty()} on.click={moves.turn_over()}>
        "Turn over"
      </button>
    </div>
  </section>
}

view Piece() {
  (some(lowest), some(highest)) = (game.piece.first(), game.piece.last()) else return

  // A press on a ring isn't also one on the board around it.
  <g class="piece" transform="scale({@zoom})" on.pointerdown={event.stop_propagation()}>
    <JoinedRings ids={game.bench.board} rings={game.piece} is_piece/>
  </g>
  <Gauge/>
  <RimStamp size={lowest.shape.bottom} x={0.0} y={22.0} scale={1.4}/>
  <RimStamp
    size={highest.shape.top}
    x={0.0}
    y={-profile.height(game.piece) * @zoom - 26.0}
    scale={1.4}
  />
}

// A rule beside the piece, with a notch at each line, and the cups between the notches.
view Gauge() {
  <g class="gauge">
    for at, figure in gauge.figures(game.piece, @zoom, headroom) key at {
      <path d="M 78 {-figure.bottom} h 8 V {-figure.top} h -8 M 86 {-figure.middle()} L 99 {-figure.label}"/>
      <text x="119" y={-figure.label}>"{figure.cups}"</text>
    }
  </g>
}
