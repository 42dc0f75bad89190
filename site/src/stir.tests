import math { tau }
import test_tabs { css, wait }
import ./currents { pot_radius }
import ./layout { Layout }
import ./player { Player, Score, lower_left, middle, sit_down }
import ./vector { polar, xy }
import ./words

with test_tabs

const first_roll = "1 1 2 2 3 4 5 5 6 6 6 6"
const second_roll = "1 1 1 1 2 2 3 4 4 5 5 6"

// The numbers that the canvas shows wherever the twin has a dumpling with this many stars.
fn drawn(player: Player, stars: Int) -> Text {
  floaters = player.twin.pot.floaters.filter(it => it.dumpling.stars == stars)
  up = floaters.filter(it => it.dumpling.is_up())
  up.map(it => "{player.drawn_face(it.position) else 0}").sorted().join(" ")
}

fn is_surface_bare(player: Player) -> Bool {
  player.twin.pot.floaters.all(it => player.drawn_face(it.position) is none)
}

// Four seconds into the meal, on a screen that's fine enough to read every number from.
fn at_first_roll(layout: Layout = :landscape) -> Player {
  var player = sit_down(layout: layout)
  player.boil(80)
  player.use_fine_screen()
  player
}

test "S rerolls the dumplings that are up, and so does the button" {
  set_time_limit(5m)
  var player = at_first_roll()
  expect drawn(player, 1) == first_roll
  player.stir()
  expect is_surface_bare(player)
  player.boil(28)
  expect (drawn(player, 1), drawn(player, 2)) == ("4 6", second_roll)
  expect player.scoreboard() == Score { points: 0, left: 96, burst: 0 }

  player.boil(12)
  player.tab.click("Stir")
  player.follow_stir()
  expect is_surface_bare(player)
  player.boil(28)
  expect (drawn(player, 2), drawn(player, 3)) == ("2 3", "1 2 4 4 4 5 5 5 5 6 6 6")
}

test "a stir leaves a loaded ladle, the orders and the bonus as they were" {
  set_time_limit(3m)
  var player = at_first_roll()
  player.scoop_at(middle)
  player.stir()
  expect player.hint() == "Choose a bowl for 3, 6, 6"
  player.tip(:panda)
  expect player.tab.texts(css("#panda :is(.wanted, .clock, .outlook)"))
    == ["5", "5", "5", "26s", "3 of 6"]
  expect (player.scoreboard().points, player.bonus()) == (0, "30")
  expect player.twin.bowls.of(:panda).map(it => it.stars) == [1, 1, 1]
  player.boil(28)
  expect drawn(player, 2) == "1 1 1 1 2 2 3 4 5"
}

type Stirrer = s | enter | mouse | finger

test "holding the key or the button stirs once, and letting go doesn't stir again" {
  set_time_limit(5m)
  var player = at_first_roll()
  tab = player.tab
  stirrer = each(Stirrer.s, Stirrer.enter, Stirrer.mouse, Stirrer.finger)
  tab.focus("Stir")
  tab.hover("Stir")
  match stirrer {
    :s | :enter => tab.key_down(stirrer.name)
    :mouse => tab.pointer_down()
    :finger => tab.finger_down("Stir", 30.0, 30.0)
  }

  player.follow_stir()
  for _ in 0..6 {
    player.boil(10)
    if stirrer is :s | :enter { tab.key_repeat(stirrer.name) }
  }

  match stirrer {
    :s | :enter => tab.key_up(stirrer.name)
    :mouse => tab.pointer_up()
    :finger => tab.finger_up()
  }

  expect drawn(player, 2) == second_roll
}

test "nothing stirs under the lid or the help, even with S still held afterward" {
  set_time_limit(3m)
  var player = at_first_roll()
  player.tab.click(each("Pause", "How to play"))
  player.tab.key_down("s")
  player.tab.press("escape")
  player.tab.key_repeat("s")
  player.boil(1)
  expect drawn(player, 1) == first_roll
}

test "the other mouse button, Ctrl+S and Space on the button don't stir" {
  set_time_limit(3m)
  player = at_first_roll()
  player.tab.right_click("Stir")
  player.tab.press("ctrl+s")
  player.tab.press_in("Stir", "space")
  expect drawn(player, 1) == first_roll
}

test "a second finger stirs while the first holds the ladle, which then takes the new roll" {
  set_time_limit(3m)
  var player = at_first_roll(layout: :portrait)
  player.touch(middle)
  expect player.hint() == "Let go to scoop 3, 6, 6"
  player.tab.finger_down("Stir", 25.0, 25.0, finger: 2)
  player.tab.finger_up(finger: 2)
  player.follow_stir()
  expect (player.hint(), player.glowing()) == ("Move the ladle over some dumplings", [])
  player.boil(30)
  _ = player.twin.advance(0, middle)
  risen = player.twin.pot.highlighted()
  expect risen.any(it => it.stars == 2)
  player.tab.finger_up()
  expect player.hint() == "Choose a bowl for {words.numbers(risen)}"
}

// Which of 60 points on a ring near the pot's edge have a swirl's foam on them. Nothing else there
// is both pale and half clear, but for the edge of a bubble or a dumpling.
fn foam(player: Player) -> List<Int> {
  List.filled_by(60, i => i).filter(i => {
    color = player.color_at(polar(230.0, F64(i) * tau / 60.0))
    color.r > 240 and 120 < color.a < 190
  })
}

fn is_swirling(player: Player) -> Bool { foam(player).size >= 10 }

test "the broth swirls for a second, though nothing is up, and reduced motion keeps it from turning" {
  set_time_limit(3m)
  var player = sit_down()
  is_reduced = each(true, false)
  player.tab.set_reduced_motion(is_reduced)
  expect not is_swirling(player)
  player.stir()
  before = foam(player)
  expect is_swirling(player)
  player.boil(2)
  expect is_swirling(player) and (foam(player) == before) == is_reduced
  player.boil(18)
  expect not is_swirling(player)
}

test "nothing stirs on the welcome card, or is saved up for the meal" {
  set_time_limit(3m)
  player = sit_down()
  player.tab.reload()
  player.tab.press("s")
  expect not is_swirling(player) and not player.tab.is_visible("Stir")
  player.tab.click("Start cooking")
  expect not is_swirling(player) and player.tab.is_visible("Stir")
}

test "nothing stirs once the meal is over, though the tally has yet to come" {
  set_time_limit(10m)
  var player = sit_down(heat: :furious)
  while player.twin.left_to_cook() > 0 {
    player.stir()
    player.boil(20)
  }

  expect (player.hint(), player.scoreboard())
    == ("That was the last one!", Score { points: 0, left: 0, burst: 96 })
  player.tab.press("s")
  expect not is_swirling(player) and player.tab.is_disabled("Stir")
}

test "the button is large enough to press, and is clear of the broth, a receipt and the placemats" {
  set_time_limit(3m)
  var player = sit_down()
  tab = player.tab
  player.serve_five(:panda)
  player.scoop_at(lower_left)
  player.tip(:panda)
  wait(1s)
  for (width, height) in [(900, 600), (390, 800), (800, 360), (667, 375), (320, 480), (568, 320)] {
    tab.resize(width, height)
    (button, stage) = (tab.bounding_box("Stir"), tab.bounding_box(css("#play")))
    expect button.width >= 44.0 and button.height >= 44.0 and button.x >= 0.0
    expect not tab.bounding_boxes(css("header, .receipt, .seat")).any(it => it.overlaps(button))

    // The button is round.
    layout = Layout.for_window(width, height)
    scale = stage.width / layout.width
    from_pot = xy(button.x - stage.x, button.y - stage.y) - layout.pot() * scale
    radius = button.width / 2.0
    expect (from_pot + xy(radius, radius)).length() - radius >= pot_radius * scale
  }
}
