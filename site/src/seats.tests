import test_tabs { css }
import ./layout { Layout }
import ./paint/tableware
import ./player { Player, lower_left, lower_right, middle, sit_down }
import ./vector { xy }

with test_tabs

fn outlooks(player: Player) -> List<Text> { player.tab.texts(css(".outlook")) }

// Counts the spots in each bowl where the canvas shows a dumpling's pale skin.
fn drawn_counts(player: Player) -> List<Int> {
  Guest.all.map(guest => {
    bowl = player.layout.bowl(guest) - player.layout.pot()
    brows = List.filled_by(6, number => bowl + tableware.spot(number) + xy(0.0, -13.0))
    brows.count(brow => player.color_at(brow).r > 230)
  })
}

test "a bowl fills, scores what it offered, and keeps what didn't fit" {
  set_time_limit(3m)
  var player = sit_down(layout: each(Layout.landscape, Layout.portrait))
  player.boil(80)
  player.scoop_at(middle)
  player.tip(:panda)
  player.scoop_at(lower_right)
  player.tip(:panda)
  expect outlooks(player) == ["5 of 6", "0 of 6", "0 of 6"]
  expect drawn_counts(player) == [5, 0, 0]
  expect player.tab.texts(css(".sum")) == ["total 22"]
  expect player.scoreboard() == ["0", "91", "0"]

  // Panda pays 3 × 4 × 2 for three sixes, and 3 × 2 for the total of 3, 5 and 2.
  player.scoop_at(lower_left)
  expect outlooks(player) == ["Scores 30", "Makes 3 of 6", "Makes 3 of 6"]
  player.tip(:panda)
  expect player.scoreboard() == ["30", "88", "0"]
  expect player.tab.has_text(css("#panda"), "Panda has 2, 5.")
  expect player.tab.texts(css(".receipt strong")) == ["+30"]
  expect player.tab.texts(css(".receipt li")).sorted() == ["Three alike 24", "Total of 10 6"]
  expect player.tab.texts(css(".sum")) == []
  player.boil(50)
  expect player.tab.texts(css(".sum")) == ["total 7"]
  expect drawn_counts(player) == [2, 0, 0]
}

test "a ladle is tipped only once, however often the bowls are pressed" {
  set_time_limit(3m)
  var player = sit_down()
  player.tip(:panda)
  player.boil(80)
  player.scoop_at(middle)
  player.tab.double_click(css("#fox"))
  player.tip(:frog)
  expect outlooks(player) == ["0 of 6", "3 of 6", "0 of 6"]
}

test "a loaded ladle can be dragged to a bowl" {
  set_time_limit(3m)
  var player = sit_down()
  player.boil(80)
  player.scoop_at(middle)
  player.tab.pointer_down()
  player.point_at(player.layout.bowl(:frog) - player.layout.pot())
  player.tab.pointer_up()
  expect outlooks(player) == ["0 of 6", "0 of 6", "3 of 6"]
  expect drawn_counts(player) == [0, 0, 3]
}

test "one thumb tips the ladle while the other is already on the next cluster" {
  set_time_limit(3m)
  var player = sit_down(layout: :portrait)
  player.boil(80)
  player.touch(middle)
  player.tab.finger_up()
  player.touch(lower_right)
  player.tab.finger_down(css("#fox"), 40.0, 40.0, finger: 2)
  player.tab.finger_up(finger: 2)
  expect player.tab.has_text(css("#fox"), "Fox has 3, 6, 6.")
  player.tab.finger_up()
  expect player.hint() == "Choose a bowl for 2, 5"
}

test "a finger that slides off a bowl tips nothing, and a tap tips once" {
  set_time_limit(3m)
  var player = sit_down(layout: :portrait)
  player.boil(80)
  player.scoop_at(middle)
  player.tab.finger_down(css("#fox"), 40.0, 40.0)
  player.tab.finger_move(css("#fox"), 40.0, -40.0)
  player.tab.finger_up()
  expect player.hint() == "Choose a bowl for 3, 6, 6"
  player.tab.tap(css("#panda"))
  expect outlooks(player) == ["3 of 6", "0 of 6", "0 of 6"]
}

test "a ladleful of seven fills two bowls, and each is scored by itself" {
  set_time_limit(5m)
  var player = sit_down(layout: each(Layout.landscape, Layout.portrait), seed: 70)
  player.boil(80)
  for cluster in [middle, lower_right] {
    player.scoop_at(cluster)
    player.tip(:panda)
  }

  player.boil(486)
  player.scoop_at(xy(98.0, -136.0))
  expect player.tab.has_text(css("#panda"), "Panda has 2, 3, 3, 5, 6.")
  expect player.hint() == "Choose a bowl for 2, 2, 2, 3, 4, 6, 6"

  // The 4 makes a run with 9 stars. In the next bowl, the twos have 8 stars and the sixes have 7.
  expect outlooks(player)[0] == "Scores 137"
  player.tip(:panda)
  expect player.tab.texts(css(".receipt strong")) == ["+137"]
  expect player.tab.texts(css(".receipt li")).sorted()
    == ["Pair 28", "Run of five 45", "Three alike 64"]
  expect player.scoreboard()[0] == "137"
  expect player.tab.has_text(css("#panda"), "Panda has nothing.")
}
