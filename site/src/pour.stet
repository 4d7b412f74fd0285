// Plays a pour out, one jug at a time. The rules decide how it ends, and this only sets its pace.
import ./game
import ./rules/pouring
import ./rules/ring { Cups, drops_in_a_cup }
import ./sound

pub live phase = game.current.phase
pub live drops = game.current.drops
pub var is_flowing = false

// This is as long as a jug takes to tip, in views/pouring_jug.css.
const tipping_time = 350ms

// Goes on from the jug that's tipped, until one misses or the urn has won.
pub fn play() {
  while @phase is :pouring(jug) {
    await sleep(tipping_time)
    await empty_jug(game.puzzle.jugs[jug])
    has_met = pouring.landing(game.urn, pouring.stop(game.puzzle.jugs, jug)) == :on_line
    if has_met { sound.chime(jug) } else { sound.thud() }
    await sleep(tipping_time)
    game.put_jug_down()
  }

  if @phase == :won { sound.fanfare() }
}

fn empty_jug(cups: Cups) {
  amount = cups * drops_in_a_cup
  milliseconds = 500.0 + 45.0 * F64(cups)
  @is_flowing = true
  began = await Window.next_frame()
  var left = amount
  while left > 0 {
    share = min(((await Window.next_frame()) - began) / milliseconds, 1.0)

    // The stream thins toward the end, so the level creeps up to where it stops.
    eased = 1.0 - (1.0 - share) * (1.0 - share)
    left = amount - (eased * F64(amount)).to_int_clamped(0, amount)
    game.pour_until(left)
  }

  @is_flowing = false
}

task gurgle {
  run while @is_flowing

  loop {
    sound.bubble(min(F64(@drops) / F64(70 * drops_in_a_cup), 1.0))
    await sleep(80ms)
  }
}

pub fn stop_stream() { @is_flowing = false }

pub type JugState = full | tipped | met | missed

pub fn state_of(jug: Size) -> JugState {
  match @phase {
    :pouring(current) | :missed(current) if jug < current => :met
    :pouring(current) if jug == current => :tipped
    :missed(current) if jug == current => :missed
    :won => :met
    else => :full
  }
}
