import test_tabs { css, wait }
import ./player { Player, Score, sit_down }
import ./sound { Ear, heard }
import ./speaker { Speaker }
import ./vector { xy }

with test_tabs, Speaker = Ear {}

fn chosen_heat(player: Player) -> Text {
  player.tab.texts(css(".heats [aria-pressed='true'] b")).join(" ")
}

// Looks over the pot for the skin of a dumpling that's up, with any number of stars.
fn shows_a_dumpling(player: Player) -> Bool {
  skins = [0xf4f4f0, 0xfff3d6, 0xffe7a6, 0xffd772, 0xffc83d]
  for x in -200..=200 by 20 {
    for y in -200..=200 by 20 {
      if skins.has(player.rgb_at(xy(F64(x), F64(y)))) { return true }
    }
  }

  false
}

test "the welcome card's pot boils on for longer than a meal, with no sound, tally or record" {
  set_time_limit(10m)
  var player = sit_down()
  tab = player.tab
  expect not shows_a_dumpling(player)
  player.boil(80)
  tab.click("Pause")
  tab.click("Give up this meal")
  expect chosen_heat(player) == "Boil"
  tones = heard().size
  expect tones > 0

  wait(170s)
  expect shows_a_dumpling(player)
  expect heard().size == tones
  expect not tab.is_visible(css("dialog"))
  expect tab.stored(:local, "records") is none
  tab.click("How to play")
  tab.click("Got it")
  expect tab.is_visible("Start cooking") and chosen_heat(player) == "Boil"
}

test "each meal starts afresh, and the heat stays chosen until a reload" {
  set_time_limit(10m)
  first = sit_down(heat: :furious)
  tab = first.tab
  for way_on in ["Cook another", "Change the heat"] {
    var player = copy first
    expect (player.scoreboard(), player.bonus()) == (Score { points: 0, left: 96, burst: 0 }, "30")
    expect tab.texts(css(".slip")) == ["5 5 5 20s", "3 4 5 20s", "3 3 4 20s"]
    player.let_the_rest_burst()
    tab.click(way_on)
  }

  expect chosen_heat(first) == "Furious"
  expect tab.texts(css(".best")) == []
  tab.reload()
  expect chosen_heat(first) == "Simmer"
}
