import test_tabs { css }
import ./currents { pot_radius }
import ./player { lower_right, middle, sit_down }
import ./pot { ladle_radius }

with test_tabs

test "the keys alone steer, scoop and tip, even while a bowl has the focus" {
  set_time_limit(3m)
  var player = sit_down()
  tab = player.tab
  tab.focus(css("#panda"))
  tab.key_down("space")
  player.boil(80)
  tab.key_up("space")
  expect player.hint() == "Choose a bowl for 3, 6, 6"
  tab.press("3")

  tab.key_down("right")
  tab.key_down("down")
  player.boil(7)
  tab.key_up("down")
  player.boil(2)
  tab.key_up("right")
  player.boil(2)
  tab.press("space")
  tab.press("2")
  expect tab.texts(css(".seat .sr-only"))
    == ["Panda has nothing.", "Fox has 2, 5.", "Frog has 3, 6, 6."]
}

test "an arrow that was down when the meal paused is forgotten, and Space isn't" {
  set_time_limit(3m)
  var player = sit_down()
  tab = player.tab
  tab.key_down("space")
  player.boil(80)
  tab.key_down("up")
  tab.press("escape")
  expect tab.is_visible("The lid is on")
  tab.press("enter")
  player.boil(10)
  tab.key_up("space")
  expect player.hint() == "Choose a bowl for 3, 6, 6"
}

test "while Space holds the ladle, the mouse neither moves it nor releases it" {
  set_time_limit(3m)
  var player = sit_down()
  player.tab.key_down("space")
  player.boil(80)
  player.point_at(lower_right)
  player.tab.pointer_down()
  player.tab.pointer_up()
  expect player.hint() == "Let go to scoop 3, 6, 6"
  player.tab.key_up("space")
  expect player.hint() == "Choose a bowl for 3, 6, 6"
}

test "while the mouse holds the ladle, Space doesn't release it" {
  set_time_limit(3m)
  var player = sit_down()
  player.point_at(middle)
  player.tab.pointer_down()
  player.boil(80)
  player.tab.press("space")
  expect player.hint() == "Let go to scoop 3, 6, 6"
  player.tab.pointer_up()
  expect player.hint() == "Choose a bowl for 3, 6, 6"
}

test "a key that's held does no more than one press of it, on any control" {
  set_time_limit(5m)
  tab = sit_down(layout: :portrait).tab
  key = each("enter", "escape", "space")

  // Each is the way to a control from the table, which ends with the control itself.
  ways: List<List<Text>> = [
    [css("#fox")],
    ["Stir"],
    ["Mute"],
    ["Pause"],
    ["Pause", "Keep cooking"],
    ["Pause", "Give up this meal"],
    ["Pause", "Give up this meal", "Start cooking"],
    ["How to play"],
    ["How to play", "Got it"],
  ]

  for way in ways {
    screens = [0, 1, 2].map(repeats => {
      tab.store(:local, "sound", none)
      tab.reload()
      tab.click("Start cooking")
      for control in way[..way.size - 1] { tab.click(control) }
      tab.focus(way[way.size - 1])
      tab.key_down(key)
      for _ in 0..repeats { tab.key_repeat(key) }
      tab.key_up(key)
      tab.screen()
    })

    expect screens[1] == screens[0]
    expect screens[2] == screens[0]
  }
}

test "each arrow takes the ladle to its own side of the pot, and no further" {
  set_time_limit(3m)
  var player = sit_down()
  (key, heading) = each(
    ("left", xy(-1.0, 0.0)),
    ("right", xy(1.0, 0.0)),
    ("up", xy(0.0, -1.0)),
    ("down", xy(0.0, 1.0)),
  )
  player.tab.key_down(key)
  player.boil(20)
  rim = player.rgb_at(heading * (pot_radius - ladle_radius))
  expect rim == 0xf0c565
}
