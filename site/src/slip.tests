import test_tabs { BoundingBox, css, wait }
import ./dumpling { Heat }
import ./layout { Layout }
import ./player {
  Player, Score, lower_left, pot_with_six_first, pot_with_six_last, scoop_two_orders, sit_down,
}
import ./vector { xy }

with test_tabs

// The order's numbers, with a tick after each that the bowl has, and then its clock.
fn slip(player: Player, guest: Guest) -> Text {
  numbers = List.filled_by(3, place => {
    wanted = "#{guest.name} .wanted:nth-child({place + 1})"
    tick = if player.tab.is_visible(css("{wanted} .tick")) { "✓" } else { "" }
    player.tab.texts(css(wanted)).join("") + tick
  })

  (numbers + player.tab.texts(css("#{guest.name} .clock"))).join(" ")
}

fn slips(player: Player) -> List<Text> { Guest.all.map(guest => slip(player, guest)) }

fn forecast(player: Player, guest: Guest) -> Text {
  player.tab.texts(css("#{guest.name} .forecast")).join("")
}

fn lies_within(inner: BoundingBox, outer: BoundingBox) -> Bool {
  inner.x >= outer.x
    and inner.x + inner.width <= outer.x + outer.width
    and inner.y >= outer.y
    and inner.y + inner.height <= outer.y + outer.height
}

// All of the placemat's words are large enough to read, and lie on the mat but off the bowl.
fn expect_legible(player: Player, guest: Guest) {
  seat = player.tab.bounding_box(css("#{guest.name}"))
  bowl_end = 220.0 * player.scale
  beside_bowl = if player.layout == :portrait {
    BoundingBox { ..seat, y: seat.y + bowl_end, height: seat.height - bowl_end }
  } else {
    BoundingBox { ..seat, x: seat.x + bowl_end, width: seat.width - bowl_end }
  }

  parts = "#{guest.name} :is(.favorite, .wanted, .clock, .outlook, .promise)"
  for part in player.tab.bounding_boxes(css(parts)) {
    expect lies_within(part, beside_bowl) and part.height > 12.0
  }

  expect player.tab.bounding_boxes(css(".wanted b")).all(number => number.height > 20.0)
}

test "each guest has an order from the start, with the heat's full time" {
  set_time_limit(3m)
  (heat, time) = each((Heat.simmer, "45s"), (Heat.boil, "30s"), (Heat.furious, "20s"))
  player = sit_down(layout: :portrait, heat: heat)
  expect slips(player) == ["5 5 5 {time}", "3 4 5 {time}", "3 3 4 {time}"]
}

test "a placemat shows how far its order has got, and says when a tip would fill it" {
  set_time_limit(3m)
  layout = each(Layout.landscape, Layout.panorama, Layout.portrait)
  var player = sit_down(layout: layout, seed: pot_with_six_first)
  player.serve_five(:panda)
  player.scoop_at(lower_left)
  expect slip(player, :panda) == "6✓ 6✓ 6 26s"
  expect Guest.all.map(guest => forecast(player, guest))
    == ["Scores 60 Fills the order", "Makes 3 of 6", "Makes 3 of 6"]
  expect player.tab.name_of(css("#panda"))
    .contains("Orders 6, 6, 6, with 6, 6 in the bowl. 26 seconds left.")
  expect_legible(player, :panda)

  player.tip(:panda)
  expect player.receipts() == ["+60 / Three alike 24 / Total of 10 6 / Order 30"]
  expect player.scoreboard().points == 60
  expect player.tab.has_text(css("#panda"), "Panda has 2, 5.")
  expect slip(player, :panda) == "1 1 1 30s"
}

test "on a small sideways phone, a receipt's lines and the orders' seconds are in 11 pixel type" {
  set_time_limit(3m)
  var player = sit_down(seed: pot_with_six_first)
  tab = player.tab
  player.serve_five(:panda)
  player.scoop_at(lower_left)
  tab.resize(667, 375)
  scale = tab.bounding_box(css("#play")).width / Layout.panorama.width
  player = Player { ..player, layout: :panorama, scale }
  expect_legible(player, :panda)
  player.tip(:panda)
  player.boil(10)

  // A line is 1.15 times as high as its type on a receipt, and 1.2 times on a placemat.
  expect player.receipts() == ["+60 / Three alike 24 / Total of 10 6 / Order 30"]
  expect tab.bounding_boxes(css(".receipt li")).all(line => line.height >= 11.0 * 1.15)
  expect tab.bounding_boxes(css(".clock b")).all(seconds => seconds.height >= 11.0 * 1.2)
  expect not tab.overflows_horizontally(css("html, .receipt, .slip"))
}

test "a number that starts the next bowl leaves the order open, and counts toward it" {
  set_time_limit(3m)
  var player = sit_down(layout: :portrait, seed: pot_with_six_last)
  player.serve_five(:panda)
  player.scoop_at(lower_left)
  expect forecast(player, :panda) == "Scores 20"
  player.tip(:panda)
  expect player.receipts() == ["+20 / Total of 21 20"]
  expect (slip(player, :panda), player.bonus()) == ("6✓ 6 6 26s", "30")
}

test "a pause stops an order's clock, which warns for five seconds and then runs out" {
  set_time_limit(10m)
  var player = sit_down(layout: :portrait, seed: 6471)
  tab = player.tab
  player.serve_five(:fox)
  player.scoop_at(xy(70.0, -240.0))
  player.boil(317)
  expect slip(player, :fox) == "2✓ 3✓ 4✓ 10s"
  tab.press("escape")
  tab.set_frame_rate(1)
  wait(1m)
  tab.set_frame_rate(20)
  tab.press("escape")

  player.boil(99)
  expect slip(player, :fox) == "2✓ 3✓ 4✓ 6s"
  player.boil(1)
  expect slip(player, :fox) == "2✓ 3✓ 4✓ Hurry! 5s"
  expect tab.name_of(css("#fox .slip")).ends_with("5 seconds left. Hurry!")
  player.boil(99)
  expect (slip(player, :fox), forecast(player, :fox))
    == ("2✓ 3✓ 4✓ Hurry! 1s", "Scores 60 Fills the order")
  if each(true, false) {
    player.tip(:fox)
    expect player.receipts() == ["+60 / Three alike 12 / Run of three 18 / Order 30"]
  } else {
    player.boil(1)
    expect (slip(player, :fox), forecast(player, :fox)) == ("4✓ 5 6 30s", "Scores 30")
    expect tab.has_text(css("#fox"), "Fox has 2, 3, 4, 4, 4.")
    player.tip(:fox)
    expect player.receipts() == ["+30 / Three alike 12 / Run of three 18"]
  }
}

test "a ladleful fills two orders, and a later burst doesn't change what the second earned" {
  set_time_limit(5m)
  var player = scoop_two_orders(:panorama)
  expect forecast(player, :panda) == "Scores 219 Fills 2 orders"
  expect_legible(player, :panda)
  player.tip(:panda)
  expect (player.scoreboard(), player.bonus())
    == (Score { points: 219, left: 74, burst: 10 }, "90 ▲ +60")
  expect player.receipts() == ["Bowl 1 of 2 / +75 / Run of three 21 / Three alike 24 / Order 30"]

  // By now two dumplings have come up on one of the three penalties, which doesn't hide them.
  player.boil(44)
  expect (player.scoreboard(), player.bonus())
    == (Score { points: 219, left: 71, burst: 13 }, "60 ▼ −10")
  player.use_fine_screen()
  on_penalty = [xy(-150.0, -92.0), xy(-82.0, -129.0)]
  expect on_penalty.map(at => player.drawn_face(at)) == [some(1), some(3)]
  player.boil(5)
  expect player.receipts() == ["Bowl 2 of 2 / +144 / Three alike 48 / Pair 36 / Order 60"]
}

test "a placemat's offer falls with the bonus while the ladle is held, and is what's paid" {
  set_time_limit(5m)
  var player = sit_down(layout: :portrait, seed: 44)
  player.boil(80)
  for _ in 0..4 { expect player.serve_oldest(:fox) }
  oldest = player.twin.pot.floaters.first_where(it => it.dumpling.is_up()) else panic("one is up")
  player.scoop_at(oldest.position)
  player.boil(player.look_ahead(meal => meal.burst_skins > 0).0 - 1)

  // Fox has had a run of five and a bonus of 30. The next bowl, 3, 3, 2, 4, 1, 3, pays 36.
  expect (player.scoreboard().points, forecast(player, :fox)) == (80, "Scores 96 Fills the order")
  player.boil(1)
  expect (player.scoreboard().points, forecast(player, :fox)) == (80, "Scores 86 Fills the order")
  player.tip(:fox)
  expect (player.scoreboard().points, player.bonus()) == (166, "80 ▲ +30")
}
