import ./combinations { plain }
import ./orders { Faces, pot_with }

// Each bowl that's been served, as the points for its division and its bonus.
fn earnings(bowls: Bowls) -> List<(Int, Int)> {
  bowls.served.map(serving => (division.score(serving.combinations), serving.bonus))
}

test "a bowl scores nothing until it's full" {
  var bowls = Bowls(7)
  bowls.pour(:fox, plain([1, 2, 3, 4, 5]))
  bowls.pour(:frog, plain([6]))
  expect bowls.points() == 0 and bowls.unserved_count() == 6
  bowls.pour(:fox, plain([6]))

  // A run of six fills any order of Fox's.
  expect bowls.points() == 96 + 30
  expect bowls.of(:fox).is_empty() and bowls.of(:frog) == plain([6])
}

test "what doesn't fit starts the same guest's next bowl, and may fill that too" {
  var bowls = Bowls(7)
  bowls.pour(:panda, plain([2, 2, 2, 2, 2]))
  bowls.pour(:panda, plain([2, 1, 1, 1, 6, 6, 6, 4]))
  expect bowls.served.map(serving => serving.points()) == [120, 48]
  expect bowls.of(:panda) == plain([4])
}

test "stars go into the bowl with their dumplings, and are paid for" {
  var bowls = Bowls(7)
  fours = [Morsel { face: 4, stars: 5 }, Morsel { face: 4, stars: 2 }]
  ones = [Morsel { face: 1, stars: 3 }, Morsel { face: 1, stars: 4 }]
  bowls.pour(:panda, fours + plain([6, 6, 6]))
  bowls.pour(:panda, ones)

  // Panda pays 7 × 2 × 2 for the pair, and 3 × 4 × 2 for the sixes.
  expect bowls.points() == 52
  expect bowls.of(:panda) == [Morsel { face: 1, stars: 4 }]
}

test "the points that are offered are the points that are scored" (
  seed: Int,
  pours: List<(Guest, List<Morsel>)>,
) {
  var bowls = Bowls(seed)
  for (guest, morsels) in pours {
    offer = bowls.servings_for(guest, morsels)
    (points, served) = (bowls.points(), bowls.served.size)
    bowls.pour(guest, morsels)
    expect bowls.served[served..] == offer
    expect bowls.points() == points + offer.sum(serving => serving.points())
  }
}

test "a bowl that holds the order earns the bonus, which rises, and another order is placed" {
  var bowls = Bowls(pot_with(:panda, [[6, 6, 6]]))
  bowls.pour(:panda, plain([6, 6, 3, 5, 2]))
  bowls.pour(:panda, plain([6, 5, 2]))
  expect earnings(bowls) == [(30, 30)]
  expect (bowls.points(), bowls.orders.bonus) == (60, 60)
  expect bowls.of(:panda) == plain([5, 2])
  expect bowls.orders.of(:panda).faces != [6, 6, 6]
}

test "a number that starts the next bowl doesn't count toward the one before" {
  var bowls = Bowls(pot_with(:panda, [[6, 6, 6]]))
  before = bowls.orders
  bowls.pour(:panda, plain([6, 6, 3, 5, 2]))
  bowls.pour(:panda, plain([5, 2, 6]))
  expect earnings(bowls) == [(20, 0)]
  expect bowls.orders == before
}

test "an order isn't filled by a bowl that isn't full, or by another guest's" {
  var bowls = Bowls(pot_with(:panda, [[6, 6, 6]]))
  before = bowls.orders
  bowls.pour(:panda, plain([6, 6, 6, 6, 6]))
  bowls.pour(:fox, plain([6, 6, 6, 6, 6, 6]))
  expect earnings(bowls) == [(60, 0)]
  expect bowls.orders == before
}

test "each number of an order needs its own dumpling, and the bonus is never doubled" {
  var bowls = Bowls(pot_with(:frog, [[2, 4, 4]]))
  for _ in 0..2 { bowls.pour(:fox, plain([1, 2, 3, 4, 5, 6])) }
  expect bowls.orders.bonus == 90
  bowls.pour(:frog, plain([2, 4, 1, 1, 6, 6]))
  bowls.pour(:frog, plain([2, 4, 4, 4, 4, 4]))
  expect earnings(bowls)[2..] == [(24, 0), (40, 90)]
  expect bowls.served[3].combinations.map(it => it.kind.label) == ["Five alike"]
  expect (bowls.served[3].points(), bowls.orders.bonus) == (130, 120)
}

// What two bowls from one ladleful earn, what the ladleful was offered, and the bonus afterward.
fn two_bowls(first: Faces, second: Faces) -> (List<(Int, Int)>, Int, Int) {
  var bowls = Bowls(pot_with(:panda, [first, second]))
  bowls.pour(:panda, plain([6, 6, 6, 1, 2]))
  ladle = plain([4, 2, 6, 6, 3, 2, 2])
  offer = bowls.servings_for(:panda, ladle).sum(serving => serving.points())
  bowls.pour(:panda, ladle)
  expect bowls.points() == offer
  (earnings(bowls), offer, bowls.orders.bonus)
}

test two_bowls {
  [6, 6, 6], [2, 2, 2] => ([(24, 30), (32, 60)], 146, 90)
  [2, 2, 2], [6, 6, 6] => ([(24, 0), (32, 30)], 86, 60)
  [6, 6, 6], [1, 1, 1] => ([(24, 30), (32, 0)], 86, 60)
}

test "an order pays once, though the next bowl holds it too" {
  var bowls = Bowls(pot_with(:panda, [[6, 6, 6]]))
  bowls.pour(:panda, plain([6; 12]))
  expect earnings(bowls) == [(120, 30), (120, 0)]
}
