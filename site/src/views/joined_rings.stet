// The rings of the urn or the piece, from the lowest up, each of which can be clicked or dragged.
import ../hand
import ../moves
import ../pictures/cutaway { Cutaway }
import ../pictures/profile
import ../rules/bench { RingId }
import ../rules/ring { Ring }

pub view JoinedRings(ids: [RingId], rings: [Ring], is_piece: Bool = false) {
  for at, id in ids key id {
    <g transform="translate(0 {-profile.height(rings[..at])})">
      // A keyboard or a screen reader uses the ring's button on the shelf instead.
      <g
        class={if is_piece { "piece-ring" } else { "stacked-ring" }}
        role="presentation"
        on.click={moves.pick(id)}
        on.pointerdown={hand.press(id, event)}
      >
        <Cutaway ring={rings[at]}/>
      </g>
    </g>
  }
}
