import test_tabs { css }
import ./layout { Layout }
import ./player { Player, lower_right, middle, off_the_pot, pick_up_phone, sit_down }
import ./pot { ladle_radius }
import ./vector { Vector, xy }

with test_tabs

test "the ladle takes the dumplings that are highlighted on the canvas" {
  set_time_limit(3m)
  var player = sit_down(layout: each(Layout.landscape, Layout.portrait))
  player.boil(80)
  expect player.glowing() == []
  player.point_at(middle)
  player.boil(1)
  expect player.hint() == "Press and let go to scoop 3, 6, 6"
  expect player.glowing() == [3, 6, 6]
  player.tab.pointer_down()
  player.point_at(lower_right)
  player.boil(1)
  expect player.hint() == "Let go to scoop 2, 5"
  expect player.glowing() == [2, 5]
  player.tab.pointer_up()
  expect player.hint() == "Choose a bowl for 2, 5"
}

test "the ladle's rim is drawn around the pointer, as far out as it reaches" {
  set_time_limit(3m)
  player = sit_down()
  player.point_at(lower_right)
  for heading in [xy(1.0, 0.0), xy(0.0, 1.0), xy(-1.0, 0.0), xy(0.0, -1.0)] {
    color = player.color_at(lower_right + heading * ladle_radius)
    expect (color.r, color.g, color.b) == (0xf0, 0xc5, 0x65)
  }
}

test "a split dumpling glows only beneath the ladle, and is taken with its neighbors" {
  set_time_limit(3m)
  var player = sit_down(heat: :furious)
  split = player.boil_until_split()
  expect split.dumpling.morsel().face == 6
  expect player.glowing() == []
  player.point_at(split.position)
  player.tab.pointer_down()
  expect player.glowing() == [2, 4, 6, 6]
  player.tab.pointer_up()
  expect player.hint() == "Choose a bowl for 2, 4, 6, 6"
}

// A click, a tap and a key's press each go down and up with no frame in between.
test "a release takes what glowed in the last frame, though the pointer has moved since" {
  set_time_limit(3m)
  var player = sit_down()
  player.tab.press("space")
  player.boil(80)
  expect player.glowing() == [3, 6, 6]

  // These land in the middle of the canvas, which is at the edge of the pot.
  if each(true, false) { player.tab.click(css("#play")) } else { player.tab.tap(css("#play")) }
  expect player.hint() == "Choose a bowl for 3, 6, 6"
}

test "a release takes nothing if it comes before anything has glowed" {
  set_time_limit(3m)
  var player = sit_down()
  player.boil(80)
  expect player.glowing() == []

  // Space brings the ladle to the middle of the pot.
  player.tab.press("space")
  expect player.hint() == "Press and let go to scoop 3, 6, 6"
  player.tab.press("space")
  expect player.hint() == "Choose a bowl for 3, 6, 6"
}

// A wait ends with an extra frame, which would hide a picture that lags. `always` sees each frame.
test "a dumpling glows from the very frame in which the ladle would take it" {
  set_time_limit(3m)
  var player = sit_down()
  player.point_at(middle)
  (frames, ahead) = player.look_ahead(meal => not meal.pot.highlighted().is_empty(), aim: middle)
  player.boil(frames - 1)
  watcher = Player { ..player, twin: ahead }
  always(
    () => watcher.glowing().is_empty() == (watcher.hint() == "Move the ladle over some dumplings"),
    () => player.boil(1),
  )
  expect player.glowing() == [6]
}

test "a loaded ladle takes no more" {
  set_time_limit(3m)
  var player = sit_down()
  player.boil(80)
  player.scoop_at(middle)
  player.scoop_at(lower_right)
  expect player.hint() == "Choose a bowl for 3, 6, 6"
}

test "letting go outside the pot takes nothing, and nor does the other button" {
  set_time_limit(3m)
  var player = sit_down()
  player.point_at(middle)
  player.boil(80)
  player.tab.right_click(css("#play"))
  player.point_at(middle)
  player.tab.pointer_down()
  player.point_at(xy(420.0, 0.0))
  player.boil(1)
  player.tab.pointer_up()
  expect player.hint() == "Move the ladle over some dumplings"
}

test "an interrupted touch takes nothing, and the next one works" {
  set_time_limit(3m)
  var player = sit_down(layout: :portrait)
  player.touch(middle)
  player.boil(80)
  player.tab.cancel_touch()
  player.boil(1)
  expect player.hint() == "Move the ladle over some dumplings"
  player.touch(lower_right)
  player.boil(1)
  player.tab.finger_up()
  expect player.hint() == "Choose a bowl for 2, 5"
}

test "a second finger neither moves the ladle nor releases it" {
  set_time_limit(3m)
  var player = sit_down(layout: :portrait)
  player.touch(middle)
  player.touch(lower_right, finger: 2)
  player.boil(80)
  player.tab.finger_up(finger: 2)
  player.boil(1)
  expect player.hint() == "Let go to scoop 3, 6, 6"
  player.tab.finger_up()
  expect player.hint() == "Choose a bowl for 3, 6, 6"
}

test "a finger that takes over the ladle scoops what glows when it's lifted" {
  set_time_limit(3m)
  var player = sit_down(layout: :portrait)
  player.boil(80)
  player.touch(off_the_pot)
  player.touch(lower_right, finger: 2)
  player.tab.finger_up()
  player.slide(middle, finger: 2)
  expect player.glowing() == [3, 6, 6]
  player.tab.finger_up(finger: 2)
  expect player.hint() == "Choose a bowl for 3, 6, 6"
}

test "a thumb that rests on the cloth leaves the ladle to another finger" {
  set_time_limit(3m)
  player = pick_up_phone()
  player.tab.finger_down(css("main"), 31.0, 476.0)
  player.touch(middle, finger: 2)
  expect player.glowing() == [3, 6, 6]
  if each(true, false) {
    player.tab.finger_move(css("main"), 35.0, 476.0)
    player.tab.finger_up()
    expect (player.hint(), player.glowing()) == ("Let go to scoop 3, 6, 6", [3, 6, 6])
  }

  player.tab.finger_up(finger: 2)
  expect player.hint() == "Choose a bowl for 3, 6, 6"
}

test "a finger slides from the cloth to take the ladle, and to tip it" {
  set_time_limit(3m)
  player = pick_up_phone()
  tab = player.tab
  tab.finger_down(css("main"), 31.0, 476.0)
  player.slide(middle)
  expect player.glowing() == [3, 6, 6]
  tab.finger_down(css("main"), 285.0, 297.0, finger: 2)
  tab.finger_up(finger: 2)
  expect (player.hint(), player.glowing()) == ("Let go to scoop 3, 6, 6", [3, 6, 6])
  tab.finger_up()
  expect player.hint() == "Choose a bowl for 3, 6, 6"
  tab.finger_down(css("main"), 31.0, 476.0)
  tab.finger_move(css("#panda"), 60.0, 60.0)
  tab.finger_up()
  expect tab.texts(css("#panda .outlook")) == ["3 of 6"]
}

type Gesture = land | slide | lift

// Every order in which two fingers can make this many of their gestures each.
fn mixtures(first: Int, second: Int) -> List<List<(Int, Gesture)>> {
  if first == 0 and second == 0 { return [[]] }
  var found = List<List<(Int, Gesture)>>()
  if first > 0 {
    for earlier in mixtures(first - 1, second) {
      found.push(earlier + [(1, Gesture.all[first - 1])])
    }
  }

  if second > 0 {
    for earlier in mixtures(first, second - 1) {
      found.push(earlier + [(2, Gesture.all[second - 1])])
    }
  }

  found
}

fn make_gesture(player: Player, finger: Int, gesture: Gesture, at: Vector) {
  match gesture {
    :land => player.touch(at - xy(50.0, 0.0), finger: finger)
    :slide => player.slide(at, finger: finger)
    :lift => player.tab.finger_up(finger: finger)
  }
}

test "however two fingers overlap, the last to lift takes what glows" {
  set_time_limit(3m)
  gestures = mixtures(3, 3)[each(0..20)]
  var player = sit_down(layout: :portrait)
  player.boil(80)
  places = [off_the_pot, middle]
  for (finger, gesture) in gestures[..5] {
    make_gesture(player, finger, gesture, places[finger - 1])
  }

  (glowing, hint) = (player.glowing(), player.hint())
  player.tab.finger_up(finger: gestures[5].0)
  expect player.hint() == if glowing.is_empty() { hint } else { "Choose a bowl for 3, 6, 6" }
}

test "however two fingers overlap, the one that's lifted from a bowl tips the ladle into it" {
  set_time_limit(3m)
  gestures = mixtures(3, 3)[each(0..20)]
  var player = sit_down(layout: :portrait)
  player.boil(80)
  player.scoop_at(middle)
  for (finger, gesture) in gestures {
    match (finger, gesture) {
      (2, :land) => player.tab.finger_down(css("#frog"), 40.0, 40.0, finger: 2)
      (2, :slide) => player.tab.finger_move(css("#frog"), 40.0, 70.0, finger: 2)
      else => make_gesture(player, finger, gesture, lower_right)
    }
  }

  expect player.tab.texts(css(".seat .sr-only"))
    == ["Panda has nothing.", "Fox has nothing.", "Frog has 3, 6, 6."]
}
