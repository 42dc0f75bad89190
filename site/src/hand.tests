import random
import test_tabs { css }
import ./layout { Layout }
import ./player { Player, lower_right, middle, off_the_pot, pick_up_phone, sit_down }
import ./pot { ladle_radius }
import ./vector { Vector, xy }
import ./words

with test_tabs

test "the ladle takes the dumplings that are highlighted on the canvas" {
  set_time_limit(3m)
  var player = sit_down(layout: each(Layout.landscape, Layout.portrait))
  player.boil(80)
  expect player.glowing() == []
  player.point_at(middle)
  player.boil(1)
  expect player.hint() == "Press and let go to scoop 3, 6, 6"
  expect player.glowing() == [3, 6, 6]
  player.tab.pointer_down()
  player.point_at(lower_right)
  player.boil(1)
  expect player.hint() == "Let go to scoop 2, 5"
  expect player.glowing() == [2, 5]
  player.tab.pointer_up()
  expect player.hint() == "Choose a bowl for 2, 5"
}

test "the ladle's rim is drawn around the pointer, as far out as it reaches" {
  set_time_limit(3m)
  player = sit_down()
  player.point_at(lower_right)
  for heading in [xy(1.0, 0.0), xy(0.0, 1.0), xy(-1.0, 0.0), xy(0.0, -1.0)] {
    expect player.rgb_at(lower_right + heading * ladle_radius) == 0xf0c565
  }
}

test "a split dumpling glows only beneath the ladle, and is taken with its neighbors" {
  set_time_limit(3m)
  var player = sit_down(heat: :furious)
  split = player.boil_until_split()
  expect split.dumpling.morsel().face == 6
  expect player.glowing() == []
  player.point_at(split.position)
  player.tab.pointer_down()
  expect player.glowing() == [2, 4, 6, 6]
  player.tab.pointer_up()
  expect player.hint() == "Choose a bowl for 2, 4, 6, 6"
}

// A click, a tap and a key's press each go down and up with no frame in between.
test "a release takes what glowed in the last frame, though the pointer has moved since" {
  set_time_limit(3m)
  var player = sit_down()
  player.tab.press("space")
  player.boil(80)
  expect player.glowing() == [3, 6, 6]

  // These land in the middle of the canvas, which is at the edge of the pot.
  if each(true, false) { player.tab.click(css("#play")) } else { player.tab.tap(css("#play")) }
  expect player.hint() == "Choose a bowl for 3, 6, 6"
}

test "a release takes nothing if it comes before anything has glowed" {
  set_time_limit(3m)
  var player = sit_down()
  player.boil(80)
  expect player.glowing() == []

  // Space brings the ladle to the middle of the pot.
  player.tab.press("space")
  expect player.hint() == "Press and let go to scoop 3, 6, 6"
  player.tab.press("space")
  expect player.hint() == "Choose a bowl for 3, 6, 6"
}

// A wait ends with an extra frame, which would hide a picture that lags. `always` sees each frame.
test "a dumpling glows from the very frame in which the ladle would take it" {
  set_time_limit(3m)
  var player = sit_down()
  player.point_at(middle)
  (frames, ahead) = player.look_ahead(meal => not meal.pot.highlighted().is_empty(), aim: middle)
  player.boil(frames - 1)
  watcher = Player { ..player, twin: ahead }
  always(
    () => watcher.glowing().is_empty() == (watcher.hint() == "Move the ladle over some dumplings"),
    () => player.boil(1),
  )
  expect player.glowing() == [6]
}

test "a loaded ladle takes no more" {
  set_time_limit(3m)
  var player = sit_down()
  player.boil(80)
  player.scoop_at(middle)
  player.scoop_at(lower_right)
  expect player.hint() == "Choose a bowl for 3, 6, 6"
}

test "letting go outside the pot takes nothing, and nor does the other button" {
  set_time_limit(3m)
  var player = sit_down()
  player.point_at(middle)
  player.boil(80)
  player.tab.right_click(css("#play"))
  player.point_at(middle)
  player.tab.pointer_down()
  player.point_at(xy(420.0, 0.0))
  player.boil(1)
  player.tab.pointer_up()
  expect player.hint() == "Move the ladle over some dumplings"
}

test "an interrupted touch takes nothing, and the next one works" {
  set_time_limit(3m)
  var player = sit_down(layout: :portrait)
  player.touch(middle)
  player.boil(80)
  player.tab.cancel_touch()
  player.boil(1)
  expect player.hint() == "Move the ladle over some dumplings"
  player.touch(lower_right)
  player.boil(1)
  player.tab.finger_up()
  expect player.hint() == "Choose a bowl for 2, 5"
}

test "a second finger neither moves the ladle nor releases it" {
  set_time_limit(3m)
  var player = sit_down(layout: :portrait)
  player.touch(middle)
  player.touch(lower_right, finger: 2)
  player.boil(80)
  player.tab.finger_up(finger: 2)
  player.boil(1)
  expect player.hint() == "Let go to scoop 3, 6, 6"
  player.tab.finger_up()
  expect player.hint() == "Choose a bowl for 3, 6, 6"
}

test "a finger that takes over the ladle scoops what glows when it's lifted" {
  set_time_limit(3m)
  var player = sit_down(layout: :portrait)
  player.boil(80)
  player.touch(off_the_pot)
  player.touch(lower_right, finger: 2)
  player.tab.finger_up()
  player.slide(middle, finger: 2)
  expect player.glowing() == [3, 6, 6]
  player.tab.finger_up(finger: 2)
  expect player.hint() == "Choose a bowl for 3, 6, 6"
}

test "a thumb that rests on the cloth leaves the ladle to another finger" {
  set_time_limit(3m)
  player = pick_up_phone()
  player.tab.finger_down(css("main"), 31.0, 476.0)
  player.touch(middle, finger: 2)
  expect player.glowing() == [3, 6, 6]
  if each(true, false) {
    player.tab.finger_move(css("main"), 35.0, 476.0)
    player.tab.finger_up()
    expect (player.hint(), player.glowing()) == ("Let go to scoop 3, 6, 6", [3, 6, 6])
  }

  player.tab.finger_up(finger: 2)
  expect player.hint() == "Choose a bowl for 3, 6, 6"
}

test "a finger slides from the cloth to take the ladle, and to tip it" {
  set_time_limit(3m)
  player = pick_up_phone()
  tab = player.tab
  tab.finger_down(css("main"), 31.0, 476.0)
  player.slide(middle)
  expect player.glowing() == [3, 6, 6]
  tab.finger_down(css("main"), 285.0, 297.0, finger: 2)
  tab.finger_up(finger: 2)
  expect (player.hint(), player.glowing()) == ("Let go to scoop 3, 6, 6", [3, 6, 6])
  tab.finger_up()
  expect player.hint() == "Choose a bowl for 3, 6, 6"
  tab.finger_down(css("main"), 31.0, 476.0)
  tab.finger_move(css("#panda"), 60.0, 60.0)
  tab.finger_up()
  expect tab.texts(css("#panda .outlook")) == ["3 of 6"]
}

type Gesture = land | slide | lift

// Every order in which two fingers can make this many of their gestures each.
fn mixtures(first: Int, second: Int) -> List<List<(Int, Gesture)>> {
  if first == 0 and second == 0 { return [[]] }
  var found = List<List<(Int, Gesture)>>()
  if first > 0 {
    for earlier in mixtures(first - 1, second) {
      found.push(earlier + [(1, Gesture.all[first - 1])])
    }
  }

  if second > 0 {
    for earlier in mixtures(first, second - 1) {
      found.push(earlier + [(2, Gesture.all[second - 1])])
    }
  }

  found
}

fn make_gesture(player: Player, finger: Int, gesture: Gesture, at: Vector) {
  match gesture {
    :land => player.touch(at - xy(50.0, 0.0), finger: finger)
    :slide => player.slide(at, finger: finger)
    :lift => player.tab.finger_up(finger: finger)
  }
}

test "however two fingers overlap, the last to lift takes what glows" {
  set_time_limit(3m)
  gestures = mixtures(3, 3)[each(0..20)]
  var player = sit_down(layout: :portrait)
  player.boil(80)
  places = [off_the_pot, middle]
  for (finger, gesture) in gestures[..5] {
    make_gesture(player, finger, gesture, places[finger - 1])
  }

  (glowing, hint) = (player.glowing(), player.hint())
  player.tab.finger_up(finger: gestures[5].0)
  expect player.hint() == if glowing.is_empty() { hint } else { "Choose a bowl for 3, 6, 6" }
}

test "however two fingers overlap, the one that's lifted from a bowl tips the ladle into it" {
  set_time_limit(3m)
  gestures = mixtures(3, 3)[each(0..20)]
  var player = sit_down(layout: :portrait)
  player.boil(80)
  player.scoop_at(middle)
  for (finger, gesture) in gestures {
    match (finger, gesture) {
      (2, :land) => player.tab.finger_down(css("#frog"), 40.0, 40.0, finger: 2)
      (2, :slide) => player.tab.finger_move(css("#frog"), 40.0, 70.0, finger: 2)
      else => make_gesture(player, finger, gesture, lower_right)
    }
  }

  expect player.tab.texts(css(".seat .sr-only"))
    == ["Panda has nothing.", "Fox has nothing.", "Frog has 3, 6, 6."]
}

// On an upright phone, this is the cloth at the stage's left.
const cloth = xy(-303.0, 431.0)

// A model of the rule. The ladle goes to the first finger that lands or moves in the pot while it's
// free, and stays with that one until it lifts.
data Fingers { places: Map<Int, Vector> = Map(), holder: Int? = none }

fn Fingers.put(edit self, finger: Int, at: Vector) {
  @places[finger] = at
  if @holder is none and at.length() < 320.0 { @holder = finger }
}

fn Fingers.aim(self) -> Vector? {
  at = try @places.get(try @holder)
  if at.length() < 320.0 { at } else { none }
}

test "whatever three fingers do, the ladle follows the first in the pot, and takes what glows" {
  set_time_limit(10m)
  var dice = random.new(each(0..4)), player = pick_up_phone(), fingers = Fingers {}, scoops = 0
  for _ in 0..70 {
    finger = 1 + dice.below(3)
    places = player.twin.pot.floaters.filter(it => it.dumpling.is_up()).map(it => it.position)
    to = if places.is_empty() or dice.below(2) == 0 {
      cloth
    } else {
      places[dice.below(places.size)]
    }

    match (fingers.places.get(finger), dice.below(3)) {
      (none, _) => {
        player.touch(to, finger: finger)
        fingers.put(finger, to)
      }
      (some(from), 0 | 1) => {
        // Only the holder goes back to the cloth, since the way there may cross the pot.
        is_trembling = to == cloth and fingers.holder != finger
        next = if is_trembling { from + xy(4.0, 0.0) } else { to + xy(0.0, 4.0) }
        player.slide(next, finger: finger)
        fingers.put(finger, next)
      }
      else => {
        player.tab.finger_up(finger: finger)
        _ = fingers.places.swap_remove(finger)
        if fingers.holder == finger {
          fingers.holder = none
          player.twin.scoop()
        }
      }
    }

    if not player.twin.ladle.is_empty() {
      expect player.hint() == "Choose a bowl for {words.numbers(player.twin.ladle)}"
      scoops += 1
      player.tab.press("1")
      player.twin.tip(:panda)
      _ = player.twin.advance(0, none)
      player.boil(10)
    }

    _ = player.twin.advance(0, fingers.aim())
    glowing = player.twin.pot.highlighted()
    expect player.hint()
      == if glowing.is_empty() {
        "Move the ladle over some dumplings"
      } else {
        "Let go to scoop {words.numbers(glowing)}"
      }
  }

  expect scoops >= 2
}

test "a thumb anywhere on the cloth neither blocks nor moves a finger, the mouse or the keys" {
  set_time_limit(5m)
  player = pick_up_phone()
  tab = player.tab
  way = each("finger", "mouse", "keys")

  // These are on the stage, under it and on the scoreboard. The thumb slips before it settles.
  for (x, y) in [(31.0, 476.0), (20.0, 785.0), (20.0, 28.0)] {
    tab.finger_down(css("main"), x + 40.0, y)
    tab.finger_move(css("main"), x, y)
    match way {
      "finger" => player.touch(middle, finger: 2)
      "mouse" => player.point_at(middle)
      else => tab.press("space")
    }

    verb = if way == "finger" { "Let go" } else { "Press and let go" }
    expect player.hint() == "{verb} to scoop 3, 6, 6"
    tab.finger_move(css("main"), x + 4.0, y)
    tab.finger_up()
    expect player.hint() == "{verb} to scoop 3, 6, 6"

    // This puts the ladle down again, with nothing in it.
    if way == "finger" { tab.cancel_touch() } else { player.point_at(cloth) }
    expect player.hint() == "Move the ladle over some dumplings"
  }
}

test "however a resting thumb overlaps it, a drag from the cloth to a bowl tips the ladle" {
  set_time_limit(10m)
  var player = sit_down(layout: :portrait, heat: :simmer)
  player.boil(80)
  for gestures in mixtures(3, 3) {
    while player.twin.pot.floaters.all(it => not it.dumpling.is_up()) { player.boil(20) }
    player.scoop_at(player.twin.pot.floaters.filter(it => it.dumpling.is_up())[0].position)
    for (finger, gesture) in gestures {
      expect player.hint().starts_with("Choose a bowl") == not player.twin.ladle.is_empty()
      match (finger, gesture) {
        (2, :slide) => player.tab.finger_move(css("#frog"), 40.0, 70.0, finger: 2)
        else => make_gesture(player, finger, gesture, xy(0.0, 440.0))
      }

      if (finger, gesture) == (2, :lift) { player.twin.tip(:frog) }
    }

    expect player.tab.texts(css("#frog .outlook")) == ["{player.twin.bowls.of(:frog).size} of 6"]
  }
}

test "a drag from the cloth tips the ladle, unless a finger was in the pot before it began" {
  set_time_limit(3m)
  var player = pick_up_phone()
  player.scoop_at(middle)
  is_drag_first = each(true, false)
  if is_drag_first { player.touch(cloth) }
  player.touch(lower_right, finger: 2)
  if not is_drag_first { player.touch(cloth) }
  player.tab.finger_move(css("#panda"), 60.0, 60.0)
  player.tab.finger_up()
  expect player.tab.has_text(css("#panda"), "Panda has 3, 6, 6.") == is_drag_first
}
