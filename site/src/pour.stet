// Plays a pour out, one jug at a time. The rules decide how it ends, and this only sets its pace.
import ./rules/pouring
import ./rules/ring { Cups, Ring, drops_in_a_cup }
import ./sound

pub type Phase = dry | pouring(jug: Size) | missed(jug: Size) | won

pub var phase = Phase.dry

// All that has left the jugs, including any that spilled.
pub var drops = 0
pub var is_flowing = false

// This is as long as a jug takes to tip, in views/pouring_jug.css.
const tipping_time = 350ms

// The pouring ends at the first jug that misses. Returns whether the urn won.
pub fn play(urn: List<Ring>, jugs: List<Cups>) -> Bool {
  @drops = 0
  miss = pouring.first_miss(urn, jugs)
  for jug, cups in jugs {
    @phase = :pouring(jug)
    await sleep(tipping_time)
    await empty_jug(cups)
    if miss == some(jug) { sound.thud() } else { sound.chime(jug) }
    await sleep(tipping_time)
    if miss == some(jug) {
      @phase = :missed(jug)
      return false
    }
  }

  @phase = :won
  sound.fanfare()
  true
}

fn empty_jug(cups: Cups) {
  (before, amount) = (@drops, cups * drops_in_a_cup)
  milliseconds = 500.0 + 45.0 * F64(cups)
  @is_flowing = true
  began = await Window.next_frame()
  while @drops < before + amount {
    share = min(((await Window.next_frame()) - began) / milliseconds, 1.0)

    // The stream thins toward the end, so the level creeps up to where it stops.
    eased = 1.0 - (1.0 - share) * (1.0 - share)
    @drops = before + (eased * F64(amount)).to_int_clamped(0, amount)
  }

  @is_flowing = false
}

task gurgle {
  run while @is_flowing

  loop {
    sound.bubble(min(F64(@drops) / F64(70 * drops_in_a_cup), 1.0))
    await sleep(80ms)
  }
}

pub fn drain() {
  @phase = :dry
  @drops = 0
  @is_flowing = false
}

// For an urn that has won before, and needn't be poured again.
pub fn skip_to_win() { @phase = :won }

pub type JugState = full | tipped | met | missed

pub fn state_of(jug: Size) -> JugState {
  match @phase {
    :pouring(current) | :missed(current) if jug < current => :met
    :pouring(current) if jug == current => :tipped
    :missed(current) if jug == current => :missed
    :won => :met
    else => :full
  }
}
