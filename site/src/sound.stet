// A music box and a wood block.
import browser
import storage

// Any notes of this scale sound well together. They're semitones above the first.
const pentatonic = [0, 2, 4, 7, 9]
const lowest_note = 261.63

live muting = storage.slot("muted", false)
pub live is_muted = @muting.value

// A sound has missed its moment if the speakers take more seconds than this to wake.
const longest_wait = 0.25

data Voice { wave: OscillatorType, frequency: F64, loudness: F64, seconds: F64, delay: F64 = 0.0 }

// This is made for the first sound.
var audio: AudioContext? = none

pub fn toggle() { @muting.set(not @is_muted) }

// A letter's note is higher, the more rows its peg is above the puppet's hands.
pub fn pluck(rows_up: Int) { play(chime((rows_up + 5).clamp(0, 12), 0.0)) }

pub fn knock() {
  frequency = 520.0 + F64(Random.below(160))
  play([Voice { wave: :triangle, frequency, loudness: 0.16, seconds: 0.07 }])
}

pub fn refuse() {
  play([Voice { wave: :triangle, frequency: 130.0, loudness: 0.25, seconds: 0.2 }])
}

pub fn lullaby() {
  var voices = List<Voice>()
  for beat, step in [5, 7, 8, 10, 9, 8, 10, 12] { voices.append(chime(step, 0.16 * F64(beat))) }
  play(voices)
}

fn chime(step: Int, delay: F64) -> List<Voice> {
  semitones = 12 * (step / 5) + pentatonic[step % 5]
  frequency = lowest_note * (F64(semitones) / 12.0).exp2()
  [
    Voice { wave: :sine, frequency, loudness: 0.14, seconds: 1.1, delay },
    Voice { wave: :sine, frequency: 4.0 * frequency, loudness: 0.025, seconds: 0.3, delay },
  ]
}

// A context that isn't running keeps all that it's given, and plays it at once when it starts. So
// it's given nothing until then, and only the newest sound waits for it.
action play(voices: List<Voice>) {
  restart if running

  if @is_muted { return }
  if @audio is none and window.supports("AudioContext") { @audio = AudioContext() }
  context = @audio else return
  if context.state != :running and not await wakes_in_time(context) { return }
  for voice in voices { sound_out(context, voice) }
}

fn wakes_in_time(context: AudioContext) -> Bool {
  // A browser won't start it before a click or a key press.
  if not window.navigator.user_activation.has_been_active { return false }
  (asked, stopped_at) = (Clock.monotonic(), context.current_time)
  await context.resume() catch _ { return false }

  // A busy page hears the answer late, so the time for which it's been running is left out.
  seconds = (Clock.monotonic() - asked).float_seconds() - (context.current_time - stopped_at)
  seconds <= longest_wait
}

action sound_out(context: AudioContext, voice: Voice) {
  overlap if running

  start = context.current_time + voice.delay
  tone = OscillatorNode(context, frequency: voice.frequency, type: voice.wave)
  volume = GainNode(context)
  volume.gain.set_value_at_time(voice.loudness, start)
  volume.gain.exponential_ramp_to_value_at_time(0.001, start + voice.seconds)
  tone.connect(volume)
  volume.connect(context.destination)
  tone.start(start)
  tone.stop(start + voice.seconds)

  // If the browser interrupts it, as for a phone call, the rest isn't played afterward.
  await race(() => { _ = await tone.next_ended() }, () => await until_stopped(context))
  volume.disconnect()
}

fn until_stopped(context: AudioContext) {
  while context.state == :running { _ = await context.next_statechange() }
}
