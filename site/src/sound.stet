// A small piano voice, made of sine waves.
import browser
import ./preferences

// The loudness of each harmonic. Small speakers need the upper ones to sound a bass note at all.
const harmonics = [0.2, 0.11, 0.05, 0.035, 0.018, 0.01]

data Tone { frequency: F64, loudness: F64, seconds: F64 }

// The tuning is equal temperament, with A4 at 440 Hz.
fn tones_of(key: Int) -> List<Tone> {
  fundamental = 440.0 * 2.0.pow(F64(key - 69) / 12.0)
  List.filled_by(harmonics.size, index => {
    // As on a real string, the higher harmonics die away sooner.
    multiple = F64(index + 1)
    Tone {
      frequency: fundamental * multiple,
      loudness: harmonics[index],
      seconds: 2.4 / multiple.sqrt(),
    }
  })
}

// A browser allows sound only after a click or a key press, so this is made for the first note.
var audio: AudioContext? = none

pub fn strike(key: Int) {
  if not preferences.chosen.is_sound_on { return }
  if @audio is none and window.supports("AudioContext") { @audio = AudioContext() }
  context = @audio else return
  wake()
  for tone in tones_of(key) { ring(context, tone) }
}

// A phone keeps the sound paused until a finger has been lifted, and may pause it again later.
pub action wake() {
  restart if running

  context = @audio else return
  if context.state == :running { return }
  await context.resume() catch _ { return }
}

fn ring(context: AudioContext, tone: Tone) {
  now = context.current_time
  wave = OscillatorNode(context, frequency: tone.frequency)
  volume = GainNode(context)
  volume.gain.set_value_at_time(0.0, now)
  volume.gain.linear_ramp_to_value_at_time(tone.loudness, now + 0.006)
  volume.gain.exponential_ramp_to_value_at_time(0.0002, now + tone.seconds)
  wave.connect(volume)
  volume.connect(context.destination)
  wave.start(now)
  wave.stop(now + tone.seconds)
}
