import test_tabs { css, wait }
import ./player { middle, pick_up_phone }

with test_tabs

test "a second finger pauses and resumes, and the first then scoops" {
  set_time_limit(5m)
  player = pick_up_phone()
  player.touch(middle)
  player.tap("Pause", finger: 2)
  expect player.tab.is_visible("The lid is on")
  wait(20s)
  expect player.scoreboard() == ["0", "96", "0"]
  expect player.tab.texts(css(".clock")) == ["26s", "26s", "26s"]
  player.tap("Keep cooking", finger: 2)
  expect (player.hint(), player.glowing()) == ("Let go to scoop 3, 6, 6", [3, 6, 6])
  player.tab.finger_up()
  expect player.hint() == "Choose a bowl for 3, 6, 6"
}

test "a second finger mutes, unmutes and opens the help, and a lone one mutes just once" {
  set_time_limit(3m)
  player = pick_up_phone()
  player.touch(middle)
  player.tap("Mute", finger: 2)
  player.tap("Unmute", finger: 2)
  expect player.tab.is_visible("Mute")
  player.tap("How to play", finger: 2)
  player.tab.finger_up()
  player.tap("Got it")
  expect player.hint() == "Move the ladle over some dumplings"
  expect player.scoreboard() == ["0", "96", "0"]
  player.tap("Mute")
  wait(1s)
  expect player.tab.is_visible("Unmute")
}
