// Dumplings with these numbers, and one star each.
pub fn plain(faces: [Face]) -> List<Morsel> { faces.map(face => Morsel { face, stars: 1 }) }

fn kinds_made_by(faces: [Face]) -> List<Kind> {
  Kind.all.filter(kind => kind.is_made_by(plain(faces)))
}

test "dumplings that are alike make the match of their own size" {
  expect kinds_made_by([3, 3]) == [:pair]
  expect kinds_made_by([3, 3, 3]) == [:three_alike]
  expect kinds_made_by([3, 3, 3, 3]) == [:four_alike]
  expect kinds_made_by([3, 3, 3, 3, 3]) == [:five_alike]
  expect kinds_made_by([3, 3, 3, 3, 3, 3]) == [:six_alike]
  expect kinds_made_by([3, 3, 1]) == []
}

test "a run may be in any order, but has no gap or repeat and doesn't wrap round" {
  expect kinds_made_by([4, 2, 3]) == [:run_of_three]
  expect kinds_made_by([6, 3, 5, 4]) == [:run_of_four]
  expect kinds_made_by([5, 4, 3, 2, 1]) == [:run_of_five]
  expect kinds_made_by([1, 2]) == []
  expect kinds_made_by([1, 2, 4]) == []
  expect kinds_made_by([1, 3, 3]) == []
  expect kinds_made_by([5, 6, 1]) == []
}

test "a total has to be exact" {
  expect kinds_made_by([4, 6]) == [:ten]
  expect kinds_made_by([6, 6, 6, 3]) == [:twenty_one]
  expect kinds_made_by([5, 6]) == []
  expect kinds_made_by([6, 6, 6, 4]) == []
}

test "the same dumplings may be read in two ways" {
  expect kinds_made_by([5, 5]) == [:pair, :ten]
  expect kinds_made_by([1, 2, 3, 4, 5, 6]) == [:run_of_six, :twenty_one]
}

test "it takes at least two dumplings to make anything" (face: Face) {
  expect kinds_made_by([]) == []
  expect kinds_made_by([face]) == []
}

test "a combination pays for each star, and a favorite pays double" {
  twos = [Morsel { face: 2, stars: 3 }, Morsel { face: 2, stars: 4 }]
  expect Kind.pair.points(twos, :runs) == 14
  expect Kind.pair.points(twos, :matches) == 28
}
