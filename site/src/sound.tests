import test_tabs
import ./player { opening_clusters, sit_down }

pub data Ear {}

pub Ear is Speaker {
  fn start(self, _tone: Tone) {}
}

with test_tabs, Speaker = Ear {}

// The pitch at which each tone began.
pub fn heard() -> List<F64> { Speaker.start.calls.map(call => call.args.tone.from) }

test "a scoop, a tip, a full bowl, a stir, a split and a burst each sound, unless Mute was pressed" {
  set_time_limit(5m)
  var player = sit_down(layout: :portrait)
  player.boil(80)
  is_muted = each(true, false)
  if is_muted { player.tab.click("Mute") }
  earlier = heard().size
  player.serve_clusters(:panda, opening_clusters)
  player.stir()
  while player.scoreboard().burst == 0 { player.boil(20) }
  since = heard()[earlier..]
  if is_muted {
    expect since == []
  } else {
    for pitch in [220.0, 1760.0, 523.3, 210.0] { expect since.has(pitch) }
    expect Speaker.start.calls.any(call => call.args.tone.shape == :sawtooth)
    expect Speaker.start.calls.any(call => call.args.tone.to == 110.0)
  }
}

test "Mute stops a fanfare's later notes" {
  set_time_limit(3m)
  var player = sit_down(layout: :portrait)
  player.boil(80)
  player.serve_clusters(:panda, opening_clusters)
  is_muted = each(true, false)
  if is_muted { player.tab.click("Mute") }
  player.boil(20)
  fanfare = heard().filter(pitch => pitch > 520.0 and pitch < 1400.0)
  expect fanfare == if is_muted { [523.3][..] } else { [523.3, 587.3, 659.3][..] }
}
