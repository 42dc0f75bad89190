// Every sound is a few sliding tones, so the page has no files to load.
import browser
import storage
import ./dumpling { Dumpling }
import ./effects { Happening }
import ./speaker { Speaker, Tone }

live preference = storage.slot("sound", true)
pub live is_on = @preference.value

pub fn toggle() { @preference.set(not @is_on) }

pub fn play(happening: Happening) {
  match happening {
    :splash(_) => tone(:sine, 220.0, 620.0, 0.14, 0.06)
    :burst(_) => {
      tone(:triangle, 210.0, 45.0, 0.28, 0.22)
      tone(:square, 900.0, 120.0, 0.05, 0.04)
    }
    :pour(_) => {
      tone(:sine, 420.0, 180.0, 0.12, 0.16)
      tone_after(40ms, :sine, 1760.0, 1740.0, 0.25, 0.03)
    }
    :swirl => tone(:sine, 330.0, 110.0, 0.4, 0.1)
    :feast(feast) => fanfare(feast.serving.points())
    :penalty(_) | :bonus_change(_) => {}  // These come with a burst or a feast, which is heard.
  }
}

// For a dumpling that has just reached its stage. A higher number surfaces with a higher plop.
pub fn announce(changed: Dumpling) {
  pitch = 240.0 + 45.0 * F64(changed.morsel().face)
  if changed.stage == :afloat { tone(:sine, pitch, 2.0 * pitch, 0.07, 0.025) }
  if changed.stage == :split { tone(:sawtooth, 900.0, 1500.0, 0.18, 0.025) }
}

// A better bowl climbs further up a pentatonic scale.
fn fanfare(points: Int) {
  scale = [523.3, 587.3, 659.3, 784.0, 880.0, 1046.5, 1174.7, 1318.5]
  for i, pitch in scale[..min(2 + points / 30, scale.size)] {
    tone_after(75ms * i, :triangle, pitch, pitch, 0.5, 0.12)
  }
}

action tone_after(
  delay: Duration,
  shape: OscillatorType,
  from: F64,
  to: F64,
  seconds: F64,
  loudness: F64,
) {
  overlap if running

  if delay > 0ms { await sleep(delay) }
  tone(shape, from, to, seconds, loudness)
}

fn tone(shape: OscillatorType, from: F64, to: F64, seconds: F64, loudness: F64) {
  if not @is_on { return }
  Speaker.start(Tone { shape, from, to, seconds, loudness })
}
