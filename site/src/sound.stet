// The workshop's sounds. Each is made of plain tones that die away.
import browser
import storage
import ./rules/ring { Ring }

live muted = storage.slot("measuring-urn.muted", false)
pub live is_muted = @muted.value

pub fn toggle() { @muted.set(not @is_muted) }

// A browser allows sound only after a click or a key press, so this is made for the first tone.
var audio: AudioContext? = none

// A pentatonic scale, in hertz. Each jug has its own note.
const notes = [523.3, 587.3, 659.3, 784.0, 880.0, 1046.5]

// A larger ring has a lower voice.
pub fn clink(ring: Ring) {
  pitch = 1500.0 / F64(ring.cups).cbrt()
  tone(pitch, 0.12, 0.12)
  tone(pitch * 2.7, 0.06, 0.05)
}

pub fn thud() { tone(150.0, 0.22, 0.2, bend: 0.6) }

// Bubbles rise in pitch as the urn fills. `fullness` runs from 0 to 1.
pub fn bubble(fullness: F64) {
  tone(260.0 + 420.0 * fullness + F64(Random.below(140)), 0.09, 0.06, bend: 1.7)
}

pub fn chime(jug: Size) { tone(notes[jug], 1.1, 0.13) }

pub fn fanfare() {
  for at, note in notes { tone(note, 1.6, 0.07, delay: 0.09 * F64(at)) }
}

fn tone(pitch: F64, seconds: F64, loudness: F64, bend: F64 = 1.0, delay: F64 = 0.0) {
  if not @is_muted { Speaker.play(Tone { pitch, seconds, loudness, bend, delay }) }
}

// The pitch slides to `bend` times what it was.
pub data Tone { pitch: F64, seconds: F64, loudness: F64, bend: F64, delay: F64 }

// A test listens through this.
pub port Speaker {
  play(tone: Tone)
}

pub data WebAudio {}

pub WebAudio is Speaker {
  fn play(self, tone: Tone) { play_in_browser(tone) }
}

fn play_in_browser(given: Tone) {
  Tone { pitch, seconds, loudness, bend, delay } = given
  if @audio is none and window.supports("AudioContext") { @audio = AudioContext() }
  context = @audio else return
  start = context.current_time + delay

  oscillator = OscillatorNode(context, type: :sine)
  oscillator.frequency.set_value_at_time(pitch, start)
  oscillator.frequency.exponential_ramp_to_value_at_time(pitch * bend, start + seconds)
  volume = GainNode(context)
  volume.gain.set_value_at_time(loudness, start)
  volume.gain.exponential_ramp_to_value_at_time(0.001, start + seconds)

  oscillator.connect(volume)
  volume.connect(context.destination)
  oscillator.start(start)
  oscillator.stop(start + seconds)
}
