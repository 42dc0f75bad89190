import test_tabs { css, open_tab, wait }
import ./player { Player, lower_left, middle, pot_with_six_first, sit_down }
import ./vector { xy }

with test_tabs

test "the sound stays off once it's been turned off" {
  set_time_limit(3m)
  tab = open_tab("/")
  tab.click("Mute")
  tab.reload()
  tab.click("Unmute")
  expect tab.is_visible("Mute")
}

test "pressing things at random never breaks the page" {
  set_time_limit(10m)
  var player = sit_down(layout: :portrait)
  player.boil(60)
  player.tab.set_frame_rate(2)
  player.tab.run_random_steps(60)
}

test "the number in the address chooses the dumplings, whatever its sign or size" {
  set_time_limit(3m)
  var player = sit_down(layout: :portrait, seed: each(0, -42, 20270108123456, Int.max_value()))
  player.boil(80)
  player.scoop_at(middle)
  expect player.twin.ladle.size == 3
  expect player.hint() == "Choose a bowl for {words.numbers(player.twin.ladle)}"
}

test "a word in the address chooses the dumplings and the orders" {
  set_time_limit(3m)
  var player = sit_down(word: "gyoza")
  player.boil(80)
  player.tab.key_down("space")
  expect player.hint() == "Let go to scoop 4, 5, 6"
  expect player.tab.texts(css(".slip")) == ["5 5 5 26s", "3 4 5 26s", "1 4 5 26s"]
}

test "README.md's first bowl goes as shown, for a quick player or a slow one" {
  set_time_limit(3m)
  (first_scoop, between_scoops) = each((85, 5), (85, 73), (140, 18))
  var player = sit_down(heat: :simmer, word: "gyoza")
  expect player.tab.texts(css("#fox .wanted")) == ["3", "4", "5"]
  player.point_at(middle)
  player.boil(first_scoop)
  expect player.hint() == "Press and let go to scoop 4, 5, 6"
  player.serve_clusters(:fox, [middle])
  player.boil(between_scoops)

  // The cluster drifts, so this aims at the middle of its three dumplings.
  three = player.twin.pot.floaters.filter(it => it.id is 1 | 6 | 11).map(it => it.position)
  cluster = (three[0] + three[1] + three[2]) / 3.0
  expect cluster.x < -80.0 and cluster.y > 80.0
  player.scoop_at(cluster)
  expect player.hint() == "Choose a bowl for 3, 4, 6"
  expect player.tab.texts(css("#fox .forecast")) == ["Scores 66 Fills the order"]
  player.tip(:fox)
  expect player.receipts() == ["+66 / Run of four 32 / Total of 10 4 / Order 30"]
}

test "a number that's very long, or isn't whole, also gives the same dumplings each time" {
  set_time_limit(3m)
  tab = open_tab("/?pot={each("99999999999999999999", "3.14")}")
  tab.resize(390, 800)
  tab.set_frame_rate(20)
  hints = List.filled_by(2, _ => {
    tab.click("Start cooking")
    tab.press("space")
    wait(5s)
    shown = tab.texts(css(".hint")).join("")
    tab.click("Pause")
    tab.click("Give up this meal")
    shown
  })

  expect hints[0].starts_with("Press and let go to scoop")
  expect hints[1] == hints[0]
}

// Boils until the frame of the next burst, and returns whether the canvas marks a penalty there.
fn shows_next_penalty(edit player: Player) -> Bool {
  bursts = player.twin.burst_skins
  player.boil(player.look_ahead(meal => meal.burst_skins > bursts).0 - 1)
  before = player.twin.pot.floaters
  player.boil(1)
  burst = before.first_where(it => player.twin.pot.floaters.all(left => left.id != it.id))
    else panic("one has just burst")
  player.rgb_at(burst.position + xy(0.0, -31.0)) == 0x8f0d18
}

test "the bonus shows each rise and fall, and a burst that lowers it is marked where it burst" {
  set_time_limit(5m)
  var player = sit_down(layout: :portrait, seed: pot_with_six_first)
  player.serve_five(:panda)
  expect player.bonus() == "30"
  player.scoop_at(lower_left)
  player.tip(:panda)
  expect player.bonus() == "60 ▲ +30"
  player.boil(41)
  expect player.bonus() == "60"
  for bonus in [50, 40, 30] {
    expect shows_next_penalty(edit player)
    expect player.bonus() == "{bonus} ▼ −10"
  }

  player.boil(41)
  expect not shows_next_penalty(edit player)
  expect (player.bonus(), player.scoreboard().points) == ("30", 60)
}

test "the bonus is in sight in every shape of window, and clear of the buttons" {
  set_time_limit(3m)
  tab = sit_down().tab
  for (width, height) in [(900, 600), (880, 600), (800, 360), (660, 375), (390, 800), (320, 480)] {
    tab.resize(width, height)
    (board, toolbar) = (tab.bounding_box(css(".scoreboard")), tab.bounding_box(css(".toolbar")))
    expect tab.texts(css(".bonus")) == ["Bonus 30"]
    expect board.x >= 0.0 and board.y >= 0.0 and board.x + board.width <= toolbar.x
    expect not tab.overflows_horizontally(css("html"))
  }
}
