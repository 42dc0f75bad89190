import test_tabs
import ./player { Player, sit_down }
import ./pot { Floater }
import ./vector { xy }

with test_tabs

// Whether the canvas has the red of the filling along the top of this dumpling.
fn shows_seam(player: Player, floater: Floater) -> Bool {
  color = player.color_at(floater.position + xy(0.0, -22.0))
  color.r > 200 and color.g < 70 and color.b < 70
}

fn find(player: Player, id: Int) -> Floater? {
  player.twin.pot.floaters.first_where(it => it.id == id)
}

fn first_split(player: Player) -> Floater? {
  player.twin.pot.floaters.first_where(it => it.dumpling.stage == :split)
}

// Each number has its own ink, so this looks for one along a line through the dumpling's middle.
fn drawn_face(player: Player, floater: Floater) -> Int? {
  inks = [0x2b2b33, 0x1663c7, 0x14803c, 0xc25200, 0x7d35c4, 0xd0164f]
  for x in -10..=10 {
    color = player.color_at(floater.position + xy(F64(x), 8.0))
    if inks.find(color.r * 0x10000 + color.g * 0x100 + color.b) is some(i) { return i + 1 }
  }

  none
}

test "each dumpling that's up is drawn with its own number, and one that's under has none" {
  set_time_limit(5m)
  var player = sit_down()
  player.boil(80)
  for floater in player.twin.pot.floaters {
    dumpling = floater.dumpling
    expected: Int? = if dumpling.is_up() { dumpling.morsel().face } else { none }
    expect drawn_face(player, floater) == expected
  }
}

test "the canvas shows a split seam in every frame until the burst, even under the ladle's rim" {
  set_time_limit(5m)
  var player = sit_down(), frames_with_seam = 0
  player.boil(270)
  expect first_split(player) is none
  while first_split(player) is none { player.boil(1) }
  for floater in player.twin.pot.floaters {
    if floater.dumpling.stage == :afloat { expect not shows_seam(player, floater) }
  }

  doomed = first_split(player) else panic("one has just split")
  player.point_at(doomed.position + xy(0.0, 58.0))
  while find(player, doomed.id) is some(floater) {
    expect shows_seam(player, floater)
    expect player.scoreboard() == ["0", "96", "0"]
    frames_with_seam += 1
    player.boil(1)
  }

  expect frames_with_seam == 60
  expect player.scoreboard() == ["0", "95", "1"]
}
