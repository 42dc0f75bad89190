import test_tabs { css }
import ./bowls { Bowls }
import ./combinations { Morsel, plain }
import ./dumpling { Heat }
import ./orders { pot_with }
import ./player { Score, lower_left, opening_clusters, pot_with_six_last, sit_down }

with test_tabs

// One meal takes a while to play, so this test reads back everything that follows from it.
test "a meal ends with its tally, and a better score replaces the record for its heat alone" {
  set_time_limit(10m)
  var player = sit_down(layout: :portrait, heat: :furious)
  tab = player.tab
  old_best = each(386, 388)
  tab.store(:local, "records", `{"best_by_heat":{"simmer":2312,"furious":` + "{old_best}" + `}}`)
  player.play_until_left(6)
  player.let_the_rest_burst()

  // 6 burst, 13 bowls of six and 12 unserved make 96. Frog's first order is filled after 10 of
  // the meal's 37 seconds, which leaves time for each guest to miss one.
  expect tab.texts(css("dialog dl div")) == [
    "Points 387", "Burst skins 6", "Bowls served 13", "Left unserved 12", "Orders filled 1",
    "Orders missed 3",
  ]
  expect tab.texts(css(".clock")) == ["4s", "4s", "14s"]
  expect tab.texts(css("dialog h2")) == ["Kitchen helper"]
  expect tab.texts(css("tbody tr"))[..3] == [
    "Panda 6 ★ 6 ★ 6 ★ 6 ★ Four alike +48 1 ★ 3 ★ No points 48",
    "Fox 4 ★ 5 ★ 6 ★ Run of three +18 2 ★ 2 ★ Pair +4 5 ★ No points 22",
    "Frog 1 ★ 4 ★ 5 ★ Total of 10 +12 1 ★ 4 ★ 5 ★ Total of 10 +12 24",
  ]
  expect tab.texts(css("tbody tr"))[5]
    == "Frog 3 ★ 4 ★ 4 ★ 5 ★ 5 ★ Total of 21 +40 3 ★ No points Order +30 70"
  expect tab.count(css("tbody .dumpling")) == 13 * 6
  expect tab.texts(css("tbody td:last-child")).sum(cell => cell.to_int() else panic("{cell}"))
    == 387
  expect tab.bounding_box(css("table")).width < tab.bounding_box(css("dialog")).width - 24.0
  remark = if old_best == 386 {
    "That's your best meal yet on Furious!"
  } else {
    "Your best on Furious is 388."
  }

  expect tab.texts(css("hgroup p")) == [remark]

  // The points are the last column, and show without scrolling on the narrowest phone.
  tab.resize(320, 568)
  expect tab.bounding_box(css("table")).width < tab.bounding_box(css("dialog")).width - 24.0

  tab.click("Cook another")
  expect player.scoreboard() == Score { points: 0, left: 96, burst: 0 }
  tab.reload()
  expect tab.texts(css("#simmer .best")) == ["Best 2,312"]
  expect tab.texts(css("#boil .best")) == []
  expect tab.texts(css("#furious .best")) == ["Best {max(old_best, 387)}"]
}

test "a first record is kept, though the player leaves before the tally comes" {
  set_time_limit(10m)
  var player = sit_down(layout: :portrait, heat: :furious)
  player.play_until_left(0)
  expect player.hint() == "That was the last one!"
  expect player.scoreboard() == Score { points: 428, left: 0, burst: 0 }
  player.tab.reload()
  expect player.tab.texts(css("#furious .best")) == ["Best 428"]
}

test "a meal that's reloaded or given up before it's over has no tally, and sets no record" {
  set_time_limit(3m)
  var player = sit_down(layout: :portrait)
  tab = player.tab
  player.boil(80)
  player.serve_clusters(:panda, opening_clusters)
  expect player.scoreboard() == Score { points: 30, left: 88, burst: 0 }
  if each(true, false) {
    tab.reload()
  } else {
    tab.click("Pause")
    tab.click("Give up this meal")
  }

  expect not tab.is_visible(css("dialog"))
  expect tab.stored(:local, "records") is none
  tab.click("Start cooking")
  expect player.scoreboard() == Score { points: 0, left: 96, burst: 0 }
}

test "the tally waits for the last bowl to be eaten, and the record doesn't" {
  set_time_limit(10m)
  var player = sit_down(layout: :portrait, heat: :furious)
  tab = player.tab
  player.play_until_left(24)
  player.play_until_left(0, guests: [:panda])
  served = player.twin.bowls.served
  points = player.twin.bowls.points()
  expect tab.stored(:local, "records") == `{"best_by_heat":{"furious":` + "{points}" + `}}`

  // A bowl takes 49 frames, so this sees each of those that are left just once.
  var seen = List<Text>()
  while not tab.is_visible(css("dialog")) {
    seen.append(tab.texts(css(".receipt strong")))
    player.boil(49)
  }

  expect seen.size == 2
  expect seen == served[served.size - seen.size..].map(serving => "+{serving.points()}")
  expect tab.texts(css("dialog .major"))[0] == "Points {points}"
}

test "a second meal that only ties the record isn't called the best yet" {
  set_time_limit(15m)
  first = sit_down(layout: :portrait, heat: :furious)
  for remark in ["That's your best meal yet on Furious!", "Your best on Furious is 428."] {
    var player = copy first
    player.play_until_left(0)
    player.let_the_rest_burst()
    expect player.tab.texts(css("hgroup p")) == [remark]
    expect player.bonus() == "60"
    player.tab.click("Cook another")
    expect player.bonus() == "30"
  }
}

test "Space that's still held when the meal ends doesn't dismiss the tally" {
  set_time_limit(10m)
  var player = sit_down(layout: :portrait, heat: :furious)
  tab = player.tab
  player.play_until_left(0)
  tab.key_down("space")
  player.let_the_rest_burst()
  tab.key_repeat("space")
  tab.key_up("space")
  expect tab.texts(css("dialog .major")) == ["Points 428", "Burst skins 0"]
  tab.press("space")
  expect player.scoreboard() == Score { points: 0, left: 96, burst: 0 }
}

test "each rank begins at its own score" {
  ranks: List<Text> = [
    "Well, it's soup now",
    "Kitchen helper",
    "Home cook",
    "Night market favorite",
    "Head chef",
    "Dumpling legend",
  ]
  for i, points in [1, 800, 1500, 2200, 3000] {
    expect verdict(points - 1) == ranks[i]
    expect verdict(points) == ranks[i + 1]
  }
}

test "a meal that's left alone ends with a tally of burst skins, and sets no record" {
  set_time_limit(10m)
  var player = sit_down(layout: :portrait, heat: each(Heat.boil, Heat.furious))
  player.let_the_rest_burst()
  expect player.tab.texts(css("dialog dl div")) == [
    "Points 0", "Burst skins 96", "Bowls served 0", "Left unserved 0", "Orders filled 0",
    "Orders missed 12",
  ]
  expect player.tab.texts(css("hgroup"))
    == ["Well, it's soup now A bowl needs six dumplings before it can score."]
  expect player.tab.stored(:local, "records") is none
}

test "if a record can't be saved, the tally still comes and the page says so just once" {
  set_time_limit(10m)
  var player = sit_down(layout: :portrait, heat: :furious)
  tab = player.tab
  notice = "Your changes couldn't be saved on this device."
  tab.set_storage_full(true)
  player.play_until_left(0)
  player.let_the_rest_burst()
  expect tab.has_text(css("body"), notice)
  tab.click("Dismiss")
  player.boil(10)
  expect not tab.has_text(css("body"), notice)
  expect tab.texts(css("dialog .major")) == ["Points 428", "Burst skins 0"]
}

test "the tally sets apart a dumpling that scored nothing, though one like it scored" {
  set_time_limit(10m)
  var player = sit_down(layout: :panorama, seed: pot_with_six_last)
  player.serve_five(:panda)
  player.scoop_at(lower_left)
  player.tip(:panda)
  player.let_the_rest_burst()
  expect player.tab.texts(css("tbody li"))
    == ["2 ★ 3 ★ 5 ★ 5 ★ 6 ★ Total of 21 +20", "6 ★ No points"]
  expect player.tab.texts(css(".unscored .dumpling")) == ["6 ★"]
}

// The divisions pay 8 × 96 + 2 × 600 + 120 + 12, which is 2,100.
test "bonuses count toward a rank" {
  var bowls = Bowls(pot_with(:panda, [[1, 1, 1]]))
  for _ in 0..8 { bowls.pour(:fox, plain([1, 2, 3, 4, 5, 6])) }
  for _ in 0..2 { bowls.pour(:panda, [Morsel { face: 6, stars: 5 }; 6]) }
  bowls.pour(:panda, plain([2, 2, 2, 2, 2, 2]))
  bowls.pour(:fox, plain([1, 1, 2, 2, 5, 5]))
  expect bowls.served.sum(serving => serving.bonus) == 900
  expect (bowls.points(), verdict(bowls.points())) == (3000, "Dumpling legend")
}
