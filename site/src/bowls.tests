import ./combinations { Face }

fn plain(faces: [Face]) -> List<Morsel> { faces.map(face => Morsel { face, stars: 1 }) }

test "a bowl scores nothing until it's full" {
  var bowls = Bowls()
  bowls.pour(:fox, plain([1, 2, 3, 4, 5]))
  bowls.pour(:frog, plain([6]))
  expect bowls.points() == 0 and bowls.unserved_count() == 6
  bowls.pour(:fox, plain([6]))
  expect bowls.points() == 96
  expect bowls.of(:fox).is_empty() and bowls.of(:frog) == plain([6])
}

test "what doesn't fit starts the same guest's next bowl, and may fill that too" {
  var bowls = Bowls()
  bowls.pour(:panda, plain([2, 2, 2, 2, 2]))
  bowls.pour(:panda, plain([2, 1, 1, 1, 6, 6, 6, 4]))
  expect bowls.served.map(serving => serving.points()) == [120, 48]
  expect bowls.of(:panda) == plain([4])
}

test "stars go into the bowl with their dumplings, and are paid for" {
  var bowls = Bowls()
  fours = [Morsel { face: 4, stars: 5 }, Morsel { face: 4, stars: 2 }]
  ones = [Morsel { face: 1, stars: 3 }, Morsel { face: 1, stars: 4 }]
  bowls.pour(:panda, fours + plain([6, 6, 6]))
  bowls.pour(:panda, ones)

  // Panda pays 7 × 2 × 2 for the pair, and 3 × 4 × 2 for the sixes.
  expect bowls.points() == 52
  expect bowls.of(:panda) == [Morsel { face: 1, stars: 4 }]
}

test "the points that are offered are the points that are scored" (
  pours: List<(Guest, List<Morsel>)>,
) {
  var bowls = Bowls()
  for (guest, morsels) in pours {
    offer = bowls.points_for(guest, morsels)
    (points, served) = (bowls.points(), bowls.served.size)
    bowls.pour(guest, morsels)
    expect (offer is none) == (bowls.served.size == served)
    expect bowls.points() == points + (offer else 0)
  }
}
