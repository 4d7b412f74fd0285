// The winning urn, turning on the wheel.
import math { tau }
import ../game
import ../pictures/fired_urn { FiredUrn }
import ../pictures/profile

const milliseconds_a_turn = 9000.0
const wheel_marks = 18

pub view TurningUrn() {
  var turn = 0.4

  task spin {
    if Window.matches_media("(prefers-reduced-motion: reduce)") { return }
    var last_frame = await Window.next_frame()
    loop {
      now = await Window.next_frame()

      // A hidden tab gets no frames, so a long gap counts as a short one.
      @turn = (@turn + min(now - last_frame, 100.0) / milliseconds_a_turn * tau).floor_mod(tau)
      last_frame = now
    }
  }

  <g class="fired">
    for mark in 0..wheel_marks {
      angle = @turn + tau * F64(mark) / F64(wheel_marks)
      <circle
        class="wheel-mark"
        cx={150.0 * angle.sin()}
        cy={10.0 + 150.0 * profile.tilt * angle.cos()}
        r="2.5"
      />
    }
    <FiredUrn urn={game.urn} jugs={game.puzzle.jugs} turn={@turn}/>
  </g>
}
