import test_tabs { css, wait }
import ./currents { pot_radius }
import ./layout { Layout }
import ./paint/tableware
import ./player { Player, Score, lower_left, lower_right, middle, opening_clusters, sit_down }
import ./vector { Vector, xy }

with test_tabs

fn outlooks(player: Player) -> List<Text> { player.tab.texts(css(".outlook")) }

// Counts the spots in each bowl where the canvas shows a dumpling's pale skin.
fn drawn_counts(player: Player) -> List<Int> {
  Guest.all.map(guest => {
    bowl = player.layout.bowl(guest) - player.layout.pot()
    brows = List.filled_by(6, number => bowl + tableware.spot(number) + xy(0.0, -13.0))
    brows.count(brow => player.color_at(brow).r > 230)
  })
}

test "a bowl fills, scores what it offered, and keeps what didn't fit" {
  set_time_limit(3m)
  var player = sit_down(layout: each(Layout.landscape, Layout.panorama, Layout.portrait))
  player.serve_five(:panda)
  expect outlooks(player) == ["5 of 6", "0 of 6", "0 of 6"]
  expect drawn_counts(player) == [5, 0, 0]
  expect player.tab.texts(css(".sum")) == ["total 22"]
  expect player.scoreboard() == Score { points: 0, left: 91, burst: 0 }

  // Panda pays 3 × 4 × 2 for three sixes, and 3 × 2 for the total of 3, 5 and 2.
  player.scoop_at(lower_left)
  expect outlooks(player) == ["Scores 30", "Makes 3 of 6", "Makes 3 of 6"]
  player.tip(:panda)
  expect player.scoreboard() == Score { points: 30, left: 88, burst: 0 }
  expect player.tab.has_text(css("#panda"), "Panda has 2, 5.")
  expect player.receipts() == ["+30 / Three alike 24 / Total of 10 6"]
  expect player.tab.bounding_boxes(css(".receipt li")).all(line => line.height > 12.0)
  expect player.tab.texts(css(".sum")) == []
  player.boil(50)
  expect player.tab.texts(css(".sum")) == ["total 7"]
  expect drawn_counts(player) == [2, 0, 0]
}

test "a ladle is tipped only once, however often the bowls are pressed" {
  set_time_limit(3m)
  var player = sit_down()
  player.tip(:panda)
  player.boil(80)
  player.scoop_at(middle)
  player.tab.double_click(css("#fox"))
  player.tip(:frog)
  expect outlooks(player) == ["0 of 6", "3 of 6", "0 of 6"]
}

test "a loaded ladle can be dragged to a bowl" {
  set_time_limit(3m)
  var player = sit_down(layout: each(Layout.landscape, Layout.panorama))
  player.boil(80)
  player.scoop_at(middle)
  player.tab.pointer_down()
  player.point_at(player.layout.bowl(:frog) - player.layout.pot())
  player.tab.pointer_up()
  expect outlooks(player) == ["0 of 6", "0 of 6", "3 of 6"]
  expect drawn_counts(player) == [0, 0, 3]
}

test "a loaded ladle is tipped neither under the lid nor by a drag that ends on the cloth" {
  set_time_limit(3m)
  var player = sit_down()
  tab = player.tab
  player.boil(80)
  player.scoop_at(middle)
  for key in ["escape", "2", "escape"] { tab.press(key) }
  expect player.hint() == "Choose a bowl for 3, 6, 6"
  expect outlooks(player) == ["Makes 3 of 6", "Makes 3 of 6", "Makes 3 of 6"]
  before = tab.screen()
  player.point_at(middle)
  tab.pointer_down()
  player.point_at(xy(420.0, 0.0))
  tab.pointer_up()
  expect tab.screen() == before
}

test "a loaded ladle keeps its dumplings when the stage turns upright" {
  set_time_limit(3m)
  var player = sit_down()
  player.boil(80)
  player.scoop_at(middle)
  player.tab.resize(390, 800)
  stage = player.tab.bounding_box(css("#play"))
  expect stage.height > stage.width
  expect (player.hint(), player.scoreboard().left) == ("Choose a bowl for 3, 6, 6", 93)
  player.tip(:frog)
  expect outlooks(player) == ["0 of 6", "0 of 6", "3 of 6"]
}

test "a receipt stays until a scoop that takes something" {
  set_time_limit(3m)
  var player = sit_down()
  player.boil(80)
  player.serve_clusters(:panda, opening_clusters)
  receipt = "+30 / Three alike 24 / Total of 10 6"
  expect player.receipts() == [receipt]
  if each(true, false) {
    player.boil(100)
    expect player.receipts() == [receipt]
  } else {
    player.boil(10)
    if each(true, false) {
      player.scoop_at(middle)
      expect (player.scoreboard().left, player.receipts()) == (88, [receipt])
    } else {
      player.scoop_at(xy(100.0, -160.0))
      expect (player.hint(), player.receipts()) == ("Choose a bowl for 1, 6", [])
    }
  }
}

test "one thumb tips the ladle while the other is already on the next cluster" {
  set_time_limit(3m)
  var player = sit_down(layout: :portrait)
  player.boil(80)
  player.touch(middle)
  player.tab.finger_up()
  player.touch(lower_right)
  player.tab.finger_down(css("#fox"), 40.0, 40.0, finger: 2)
  player.tab.finger_up(finger: 2)
  expect player.tab.has_text(css("#fox"), "Fox has 3, 6, 6.")
  player.tab.finger_up()
  expect player.hint() == "Choose a bowl for 2, 5"
}

test "a finger that slides off a bowl tips nothing, and a tap tips once" {
  set_time_limit(3m)
  var player = sit_down(layout: :portrait)
  player.boil(80)
  player.scoop_at(middle)
  player.tab.finger_down(css("#fox"), 40.0, 40.0)
  player.tab.finger_move(css("#fox"), 40.0, -40.0)
  player.tab.finger_up()
  expect player.hint() == "Choose a bowl for 3, 6, 6"
  player.tab.tap(css("#panda"))
  expect outlooks(player) == ["3 of 6", "0 of 6", "0 of 6"]
}

// Panda has five dumplings, and the ladle has seven.
fn scoop_seven(layout: Layout) -> Player {
  var player = sit_down(layout: layout, seed: 70)
  player.serve_five(:panda)
  player.boil(486)
  player.scoop_at(xy(98.0, -136.0))
  player.use_fine_screen()
  player
}

// A dumpling in a bowl is smaller than one in the pot, so its number is nearer to its middle.
fn drawn_faces(player: Player, guest: Guest) -> List<Int> {
  bowl = player.layout.bowl(guest) - player.layout.pot()
  faces = List.filled_by(6, n => player.drawn_face(bowl + tableware.spot(n) - xy(0.0, 3.0)))
  faces.filter_map(face => face)
}

// The line of the receipt that has the canvas's color at this point, counting from 1.
fn line_at(player: Player, point: Vector) -> Int? {
  1 + try [0xff9ecb, 0x7fd8ff, 0xc3f25f].find(player.rgb_at(point))
}

// For each spot, the line whose ribbon leaves it for the middle of the bowl, or else a dash.
fn ribbons(player: Player, guest: Guest) -> Text {
  bowl = player.layout.bowl(guest) - player.layout.pot()
  lines = List.filled_by(6, number => {
    spot = tableware.spot(number)
    for bend in [0.0, 0.11, -0.11] {
      point = bowl + spot * 0.43 + xy(-spot.y, spot.x) * bend
      if line_at(player, point) is some(line) { return "{line}" }
    }

    "-"
  })

  lines.join("")
}

fn expect_first_bowl(player: Player) {
  expect drawn_faces(player, :panda) == [3, 3, 2, 6, 5, 4]
  expect ribbons(player, :panda) == "1-1111"
  expect player.receipts() == ["Bowl 1 of 2 / +45 / Run of five 45"]
  expect player.scoreboard().points == 167
}

fn expect_second_bowl(player: Player) {
  expect drawn_faces(player, :panda) == [2, 6, 6, 3, 2, 2]
  expect ribbons(player, :panda) == "122-11"
  expect player.receipts() == ["Bowl 2 of 2 / +122 / Three alike 64 / Pair 28 / Order 30"]
  expect player.scoreboard().points == 167
}

// This receipt is one line short of the longest, which has three combinations and an order.
fn expect_room_for_longest_receipt(player: Player) {
  (stage, receipt) =
    (player.tab.bounding_box(css("#play")), player.tab.bounding_box(css(".receipt")))
  longest = receipt.height + player.tab.bounding_box(css(".receipt .earned")).height
  broth_end = xy(stage.x, stage.y) + player.pixel(xy(pot_radius, pot_radius))
  if player.layout == :portrait {
    expect receipt.y + receipt.height - longest >= broth_end.y
  } else {
    expect receipt.x >= broth_end.x and longest <= player.layout.seat_height * player.scale
  }
}

test "a ladleful of seven fills two bowls, and each is scored and eaten by itself" {
  set_time_limit(5m)
  var player = scoop_seven(each(Layout.landscape, Layout.panorama, Layout.portrait))
  expect player.tab.has_text(css("#panda"), "Panda has 2, 3, 3, 5, 6.")
  expect player.hint() == "Choose a bowl for 2, 2, 2, 3, 4, 6, 6"

  // The 4 makes a run with 9 stars. In the next bowl, the twos have 8 stars and the sixes have 7.
  // The twos also fill Panda's order.
  expect outlooks(player)[0] == "Scores 167"
  player.tip(:panda)
  expect player.tab.has_text(css("#panda"), "Panda has nothing.")

  // A bowl is gone in its 49th frame, and its dumplings stay put for the first 21.
  for frames in [0, 21] {
    player.boil(frames)
    expect_first_bowl(player)
  }

  player.boil(27)
  expect player.receipts() == ["Bowl 1 of 2 / +45 / Run of five 45"]
  for frames in [1, 21] {
    player.boil(frames)
    expect_second_bowl(player)
  }

  expect_room_for_longest_receipt(player)
  player.boil(28)
  expect ribbons(player, :panda) == "------"
  expect drawn_counts(player) == [0, 0, 0]
  expect player.scoreboard().points == 167
}

test "a pause stops the eating, which then goes on from where it was" {
  set_time_limit(5m)
  var player = scoop_seven(:portrait)
  player.tip(:panda)
  player.boil(10)
  player.tab.press("escape")
  wait(10s)
  player.tab.press("escape")
  expect_first_bowl(player)
  player.boil(38)
  expect ribbons(player, :panda) == "------"
  player.boil(1)
  expect_second_bowl(player)
}

test "a meal that's given up leaves no bowl to be eaten in the next" {
  set_time_limit(5m)
  var player = scoop_seven(:portrait)
  player.tip(:panda)
  player.boil(10)
  player.tab.press("escape")
  player.tab.click("Give up this meal")
  player.tab.click("Start cooking")
  for _ in 0..6 {
    expect (ribbons(player, :panda), player.receipts()) == ("------", [])
    expect player.scoreboard() == Score { points: 0, left: 96, burst: 0 }
    player.boil(18)
  }
}

// Scoops the oldest dumplings for this guest until a bowl is full. Returns the frames that it took.
fn serve_until_full(edit player: Player, guest: Guest) -> Int {
  served = player.twin.bowls.served.size
  var frames = 0
  while player.twin.bowls.served.size == served {
    if not player.serve_oldest(guest) { player.boil(1) }
    frames += 1
  }

  frames
}

test "play goes on while a guest eats, and only that guest's next bowl has to wait" {
  set_time_limit(5m)
  var player = sit_down()
  player.boil(80)
  _ = serve_until_full(edit player, :panda)
  expect player.receipts() == ["+30 / Total of 10 6 / Three alike 24"]
  var frames = serve_until_full(edit player, :panda)
  expect player.scoreboard().points == 47
  expect (ribbons(player, :panda), player.receipts()) == ("221211", [])

  frames += serve_until_full(edit player, :fox)
  foxs = "+24 / Total of 10 6 / Run of three 18"
  expect (ribbons(player, :fox), player.receipts()) == ("222111", [foxs])

  player.boil(49 - frames)
  expect ribbons(player, :panda) == "21211-"
  expect player.receipts() == [foxs, "+17 / Run of three 9 / Pair 8"]
  expect player.scoreboard().points == 71
}
