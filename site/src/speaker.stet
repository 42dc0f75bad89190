// The only code that can make a sound. It's behind a port, so that a test can listen.
import browser

pub data Tone { shape: OscillatorType, from: F64, to: F64, seconds: F64, loudness: F64 }

// A tone starts at once, since the sound might be off by any later time.
pub port Speaker {
  start(tone: Tone)
}

var audio: AudioContext? = none

// A browser allows sound only after a click or a key press, so this is called from one.
pub action wake() {
  skip if running

  if @audio is none and window.supports("AudioContext") { @audio = AudioContext() }
  context = @audio else return

  // If the browser refuses, the game goes on in silence.
  await context.resume() catch _ {}
}

pub data WebAudio {}

pub WebAudio is Speaker {
  fn start(self, tone: Tone) {
    Tone { shape, from, to, seconds, loudness } = tone
    context = speaker.audio else return
    start = context.current_time
    oscillator = OscillatorNode(context, type: shape)
    oscillator.frequency.set_value_at_time(from, start)
    oscillator.frequency.exponential_ramp_to_value_at_time(to, start + seconds)
    volume = GainNode(context)
    volume.gain.set_value_at_time(loudness, start)
    volume.gain.exponential_ramp_to_value_at_time(0.001, start + seconds)
    oscillator.connect(volume)
    volume.connect(context.destination)
    oscillator.start(start)
    oscillator.stop(start + seconds)
  }
}
