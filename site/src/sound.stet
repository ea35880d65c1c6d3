// A music box and a wood block.
import browser
import storage

// Any notes of this scale sound well together. They're semitones above the first.
const pentatonic = [0, 2, 4, 7, 9]
const lowest_note = 261.63

live muting = storage.slot("muted", false)
pub live is_muted = @muting.value

// A browser allows sound only after a click or a key press, so this is made for the first note.
var audio: AudioContext? = none

pub fn toggle() { @muting.set(not @is_muted) }

// A letter's note is higher, the more rows its peg is above the puppet's hands.
pub fn pluck(rows_up: Int) { chime((rows_up + 5).clamp(0, 12), 0.0) }

pub fn knock() { play(:triangle, 520.0 + F64(Random.below(160)), 0.16, 0.07) }

pub fn refuse() { play(:triangle, 130.0, 0.25, 0.2) }

pub fn lullaby() {
  for beat, step in [5, 7, 8, 10, 9, 8, 10, 12] { chime(step, 0.16 * F64(beat)) }
}

fn chime(step: Int, delay: F64) {
  semitones = 12 * (step / 5) + pentatonic[step % 5]
  frequency = lowest_note * (F64(semitones) / 12.0).exp2()
  play(:sine, frequency, 0.14, 1.1, delay: delay)
  play(:sine, 4.0 * frequency, 0.025, 0.3, delay: delay)
}

fn play(wave: OscillatorType, frequency: F64, loudness: F64, seconds: F64, delay: F64 = 0.0) {
  if @is_muted { return }
  if @audio is none and window.supports("AudioContext") { @audio = AudioContext() }
  context = @audio else return
  start = context.current_time + delay
  tone = OscillatorNode(context, frequency: frequency, type: wave)
  volume = GainNode(context)
  volume.gain.set_value_at_time(loudness, start)
  volume.gain.exponential_ramp_to_value_at_time(0.001, start + seconds)
  tone.connect(volume)
  volume.connect(context.destination)
  tone.start(start)
  tone.stop(start + seconds)
}
