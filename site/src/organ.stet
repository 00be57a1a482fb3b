// Sounds a note, on something like a soft flute stop.
import browser

// A browser allows sound only after a click or a key press, so this is made for the first note.
var audio: AudioContext? = none

// Each harmonic's multiple of the frequency, and its loudness.
const harmonics = [(0.5, 0.07), (1.0, 0.13), (2.0, 0.03), (3.0, 0.012)]

pub fn play(frequency: F64, length: Duration) {
  if @audio is none and window.supports("AudioContext") { @audio = AudioContext() }
  context = @audio else return
  start = context.current_time
  end = start + F64(length.ms()) / 1000.0
  for (multiple, loudness) in harmonics {
    pipe = OscillatorNode(context, frequency: frequency * multiple)
    volume = GainNode(context, gain: 0.0)
    volume.gain.set_target_at_time(loudness, start, 0.015)

    // Letting go a little early parts two syllables that have the same pitch.
    volume.gain.set_target_at_time(0.0, end - 0.06, 0.04)
    pipe.connect(volume)
    volume.connect(context.destination)
    pipe.start(start)
    pipe.stop(end + 0.3)
  }
}
