// Each band has a note, which is higher the more it's stretched.
import browser

// These are semitones of a pentatonic scale, so any bands sound well together.
const scale: List<F64> = [0.0, 3.0, 5.0, 7.0, 10.0, 12.0, 15.0, 17.0, 19.0, 22.0, 24.0]
const lowest_hertz = 130.81

pub var is_on = false

// A browser allows sound only after a click or a key press, so this is made when it's turned on.
var audio: AudioContext? = none

pub fn toggle() {
  if @audio is none and window.supports("AudioContext") { @audio = AudioContext() }
  @is_on = not @is_on
  pluck(0.5)
}

pub fn pluck(warmth: F64) {
  if @is_on {
    play((warmth * F64(scale.size)).to_int_clamped(0, scale.size - 1))
  }
}

// A band and its copies snap together, and sound as one.
action play(note: Int) {
  skip if running for note

  if @audio is some(context) { ring(context, lowest_hertz * (scale[note] / 12.0).exp2()) }
  await sleep(120ms)
}

// A plucked string starts bright, and dulls as it fades.
fn ring(context: AudioContext, hertz: F64) {
  now = context.current_time
  tone = OscillatorNode(context, frequency: hertz, type: :sawtooth)
  filter = BiquadFilterNode(context, type: :lowpass)
  filter.frequency.set_value_at_time(hertz * 7.0, now)
  filter.frequency.exponential_ramp_to_value_at_time(hertz, now + 0.2)
  volume = GainNode(context)
  volume.gain.set_value_at_time(0.1, now)
  volume.gain.exponential_ramp_to_value_at_time(0.001, now + 0.8)
  tone.connect(filter)
  filter.connect(volume)
  volume.connect(context.destination)
  tone.start(now)
  tone.stop(now + 0.8)
}
