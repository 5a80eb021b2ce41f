// A few synthesized notes. A flip slides up or down by a fifth, depending on which way it goes.
import browser
import storage
import ./rules/attempt { Happening }
import ./rules/space { Reading }

live muted = storage.slot("muted", false)
pub live is_muted = @muted.value

// A browser allows sound only after a click or a key press, so this is made for the first note.
var audio: AudioContext? = none

pub fn toggle() { @muted.set(not @muted.value) }

pub fn play_flip(to: Reading) {
  if to == :from_below { play_note(294.0, 440.0) } else { play_note(440.0, 294.0) }
}

pub fn play(happening: Happening) {
  match happening {
    :jumped => play_note(520.0, 660.0, seconds: 0.1)
    :bumped => play_note(130.0, 70.0)
    :found_spark => play_arpeggio([880.0, 1320.0], seconds: 0.35)
    :fell => play_note(260.0, 90.0, seconds: 0.45)
    :finished => play_arpeggio([294.0, 370.0, 440.0, 587.0, 880.0], seconds: 2.0)
  }
}

fn play_arpeggio(pitches: [F64], seconds: F64) {
  for i, pitch in pitches {
    play_note(pitch, pitch, seconds: seconds, delay: 0.08 * F64(i))
  }
}

fn play_note(from_pitch: F64, to_pitch: F64, seconds: F64 = 0.22, delay: F64 = 0.0) {
  if @is_muted { return }
  if @audio is none and window.supports("AudioContext") { @audio = AudioContext() }
  context = @audio else return
  if context.state != :running { wake(context) }

  start = context.current_time + delay
  tone = OscillatorNode(context, type: :triangle)
  tone.frequency.set_value_at_time(from_pitch, start)
  tone.frequency.exponential_ramp_to_value_at_time(to_pitch, start + seconds / 2.0)
  volume = GainNode(context)
  volume.gain.set_value_at_time(0.12, start)
  volume.gain.exponential_ramp_to_value_at_time(0.001, start + seconds)
  tone.connect(volume)
  volume.connect(context.destination)
  tone.start(start)
  tone.stop(start + seconds)
}

// A phone suspends the sound until a finger has lifted. If it refuses, the next note asks again.
action wake(context: AudioContext) {
  restart if running

  await context.resume() catch _ { return }
}
