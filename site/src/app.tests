import test_tabs { css, open_tab, wait }
import ./player { middle, sit_down }

with test_tabs

test "the sound stays off once it's been turned off" {
  set_time_limit(3m)
  tab = open_tab("/")
  tab.click("Mute")
  tab.reload()
  tab.click("Unmute")
  expect tab.is_visible("Mute")
}

test "pressing things at random never breaks the page" {
  set_time_limit(10m)
  var player = sit_down(layout: :portrait)
  player.boil(60)
  player.tab.set_frame_rate(2)
  player.tab.run_random_steps(60)
}

test "the number in the address chooses the dumplings, whatever its sign or size" {
  set_time_limit(3m)
  var player = sit_down(layout: :portrait, seed: each(0, -42, 20270108123456, Int.max_value()))
  player.boil(80)
  player.scoop_at(middle)
  expect player.twin.ladle.size == 3
  expect player.hint() == "Choose a bowl for {words.numbers(player.twin.ladle)}"
}

test "a number that's very long, or isn't whole, also gives the same dumplings each time" {
  set_time_limit(3m)
  tab = open_tab("/?pot={each("99999999999999999999", "3.14")}")
  tab.resize(390, 800)
  tab.set_frame_rate(20)
  hints = List.filled_by(2, _ => {
    tab.click("Start cooking")
    tab.press("space")
    wait(5s)
    shown = tab.texts(css(".hint")).join("")
    tab.click("Pause")
    tab.click("Give up this meal")
    shown
  })

  expect hints[0].starts_with("Press and let go to scoop")
  expect hints[1] == hints[0]
}
