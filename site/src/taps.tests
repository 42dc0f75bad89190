import test_tabs { becomes_true, css, wait }
import ./bowls { Guest }
import ./player { Player, Score, middle, pick_up_phone, sit_down }
import ./words

with test_tabs

test "a second finger pauses and resumes, and the first then scoops" {
  set_time_limit(5m)
  player = pick_up_phone()
  player.touch(middle)
  player.tap("Pause", finger: 2)
  expect player.tab.is_visible("The lid is on")
  wait(20s)
  expect player.scoreboard() == Score { points: 0, left: 96, burst: 0 }
  expect player.tab.texts(css(".clock")) == ["26s", "26s", "26s"]
  player.tap("Keep cooking", finger: 2)
  expect (player.hint(), player.glowing()) == ("Let go to scoop 3, 6, 6", [3, 6, 6])
  player.tab.finger_up()
  expect player.hint() == "Choose a bowl for 3, 6, 6"
}

test "a second finger mutes, unmutes and opens the help, and a lone one mutes just once" {
  set_time_limit(3m)
  player = pick_up_phone()
  player.touch(middle)
  player.tap("Mute", finger: 2)
  player.tap("Unmute", finger: 2)
  expect player.tab.is_visible("Mute")
  player.tap("How to play", finger: 2)
  player.tab.finger_up()
  player.tap("Got it")
  expect player.hint() == "Move the ladle over some dumplings"
  expect player.scoreboard() == Score { points: 0, left: 96, burst: 0 }
  player.tap("Mute")
  wait(1s)
  expect player.tab.is_visible("Unmute")
}

type Screen = welcome | table | pause | help

// Stir acts as it goes down, and is in stir.tests. The tally has a test of its own, below.
table buttons(screen: Screen) -> List<Text> {
  :welcome => ["Mute", "How to play", css("#simmer"), css("#boil"), css("#furious"), "Start cooking"]
  :table   => ["Pause", "Mute", "How to play", css("#panda"), css("#fox"), css("#frog")]
  :pause   => ["Keep cooking", "Give up this meal"]
  :help    => ["Got it"]
}

// Begins afresh. At the table, the ladle is loaded.
fn go_to(player: Player, screen: Screen) {
  tab = player.tab
  tab.store(:local, "sound", none)
  tab.reload()
  if screen == :welcome { return }
  tab.click("Start cooking")
  if screen == :pause { tab.click("Pause") }
  if screen == :help { tab.click("How to play") }
  if screen != :table { return }
  tab.key_down("space")
  expect becomes_true(5s, () => player.hint().starts_with("Let go"))
  tab.key_up("space")
}

// Some words that do nothing when they're touched.
table resting_place(screen: Screen) -> Text {
  :welcome        => css(".welcome h2")
  :table          => css(".hint")
  :pause or :help => css("dialog h2")
}

// The fingers in the order in which they land and then lift. Finger 1 is on the button.
const overlaps: List<List<Int>> = [[1, 1], [2, 1, 1, 2], [2, 1, 2, 1], [1, 2, 1, 2], [1, 2, 2, 1]]

test "every button answers a finger as it does one click, whatever another finger does" {
  set_time_limit(10m)
  screen = Screen.all[each(0..4)]
  button = buttons(screen)[each(0..buttons(screen).size)]
  player = sit_down(layout: :portrait, has_touch_screen: true)
  tab = player.tab
  go_to(player, screen)
  in_reach = if screen is :pause | :help { css("dialog button") } else { css("button:not(.stir)") }
  expect tab.count(in_reach) == buttons(screen).size
  tab.click(button)
  clicked = tab.screen()
  for order in overlaps {
    go_to(player, screen)
    for i, finger in order {
      if order[..i].has(finger) {
        tab.finger_up(finger: finger)
      } else {
        player.touch_middle_of(
          if finger == 1 { button } else { resting_place(screen) },
          finger: finger,
        )
      }
    }

    expect (order, tab.screen()) == (order, clicked)
  }
}

test "a finger that slides off any button presses nothing, however short the slide" {
  set_time_limit(10m)
  screen = Screen.all[each(0..4)]
  player = sit_down(layout: :portrait, has_touch_screen: true)
  tab = player.tab
  go_to(player, screen)
  before = tab.screen()

  // These are in pixels below the button. The first is too short for a browser to call it a slide.
  slides: List<List<F64>> = [[4.0], [25.0], [25.0, -10.0]]
  for has_company in [false, true] {
    if has_company { player.touch_middle_of(resting_place(screen), finger: 2) }
    for button in buttons(screen) {
      box = tab.bounding_box(button)
      for slide in slides {
        tab.finger_down(button, box.width / 2.0, box.height - 4.0)
        for below in slide { tab.finger_move(button, box.width / 2.0, box.height + below) }
        tab.finger_up()
        expect (button, slide, tab.screen()) == (button, slide, before)
      }
    }
  }
}

test "a finger presses nothing that has come beneath it, or been covered, since it landed" {
  set_time_limit(5m)
  tab = pick_up_phone().tab
  before = tab.screen()
  tab.press("escape")
  lid = tab.bounding_box(css("dialog"))
  boxes = tab.bounding_boxes(css("button:not(.stir)"))
  tab.press("escape")
  for box in boxes {
    (x, y) = (box.x + box.width / 2.0, box.y + box.height / 2.0)
    tab.finger_down(css("main"), x, y)
    tab.press("escape")
    tab.finger_up()
    expect tab.is_visible("The lid is on")

    tab.finger_down(css("dialog"), x - lid.x, y - lid.y)
    tab.press("escape")
    tab.finger_up()
    expect tab.screen() == before
  }
}

test "a lone finger that lingers on a button presses it once, as it lifts" {
  set_time_limit(5m)
  var player = pick_up_phone()
  player.touch_middle_of("Mute")
  player.boil(40)
  expect player.tab.is_visible("Mute")
  player.tab.finger_up()
  expect player.tab.is_visible("Unmute")
}

test "a finger presses its button though the part that it landed on has gone" {
  set_time_limit(5m)
  var player = sit_down(layout: :portrait, heat: :furious, has_touch_screen: true)
  player.boil(80)
  player.scoop_at(middle)
  player.touch_middle_of(css(".hint"))
  gauge = player.tab.bounding_box(css("#fox .gauge"))
  player.tab.finger_down(css("main"), gauge.x + 9.0, gauge.y + gauge.height / 2.0, finger: 2)
  player.boil(230)
  expect player.tab.has_text(css("#fox"), "Hurry!")
  player.tab.finger_up(finger: 2)
  expect player.tab.has_text(css("#fox"), "Fox has {words.numbers(player.twin.ladle)}.")
}

test "the tally's buttons answer a second finger just once, even the data table's own" {
  set_time_limit(10m)
  var player = sit_down(layout: :portrait, heat: :furious, has_touch_screen: true)
  tab = player.tab
  player.play_until_left(80, guests: [Guest.fox])
  while not tab.is_visible(css(".tally")) {
    tab.press("s")
    wait(1s)
  }

  player.touch_middle_of(css("dialog h2"))
  for order in ["ascending", "descending"] {
    player.tap(css("th button"), finger: 2)
    expect tab.attribute(css("th:last-child"), "aria-sort") == order
  }

  player.tap("Cook another", finger: 2)
  tab.finger_up()
  expect player.scoreboard() == Score { points: 0, left: 96, burst: 0 }
}
