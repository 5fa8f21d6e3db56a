// The sound of a pea whistle: a high note that warbles.
import browser
import storage

const blast_seconds = 0.35

pub live is_on = storage.slot("sound", true)

// A browser allows sound only after a click or a key press, so this is made for the first blast.
var audio: AudioContext? = none

pub fn toggle() { @is_on.set(not @is_on.value) }

pub fn blow() {
  if not @is_on.value { return }
  if @audio is none and window.supports("AudioContext") { @audio = AudioContext() }
  context = @audio else return
  now = context.current_time

  note = OscillatorNode(context, frequency: 2750.0)
  pea = OscillatorNode(context, frequency: 38.0)
  warble = GainNode(context, gain: 170.0)
  volume = GainNode(context, gain: 0.12)
  volume.gain.set_value_at_time(0.12, now + blast_seconds * 0.7)
  volume.gain.exponential_ramp_to_value_at_time(0.001, now + blast_seconds)

  pea.connect(warble)
  warble.connect(note.frequency)
  note.connect(volume)
  volume.connect(context.destination)
  for source in [note, pea] {
    source.start(now)
    source.stop(now + blast_seconds)
  }
}
