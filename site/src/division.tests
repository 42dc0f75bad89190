import ./combinations { plain }

fn kinds(bowl: [Morsel], favorite: Family) -> List<Kind> {
  best_division(bowl, favorite).map(combination => combination.kind).sorted_by(kind => Int(kind))
}

test "a bowl may be divided three ways" {
  bowl = plain([1, 6, 1, 5, 6, 5])
  expect kinds(bowl, :matches) == [:pair, :pair, :pair]
  expect score(best_division(bowl, :matches)) == 24
}

test "a dumpling that's in a run can't also be in a pair" {
  bowl = plain([1, 2, 3, 4, 5, 5])
  expect kinds(bowl, :runs) == [:run_of_five]
  expect score(best_division(bowl, :runs)) == 50
}

test "the largest combination is passed over if two smaller ones pay more" {
  // A run of four would pay 32, and two runs of three pay 18 each.
  expect kinds(plain([1, 2, 2, 3, 3, 4]), :runs) == [:run_of_three, :run_of_three]
}

test "the best division depends on who's eating" {
  expect kinds(plain([2, 2, 2, 4, 5, 6]), :runs) == [:three_alike, :run_of_three]
  expect kinds(plain([2, 2, 2, 4, 5, 6]), :totals) == [:twenty_one]
}

test "of two dumplings that would fit, the one with more stars is used" {
  bowl = plain([5, 1, 2, 3, 4]) + [Morsel { face: 5, stars: 4 }]
  expect best_division(bowl, :runs)
    == [Combination { kind: :run_of_five, places: 0b111110, points: 80 }]
}

// The model shares nothing with the code. It has its own copy of the menu, and finds a combination
// by counting each number.
fn model_points(group: [Morsel], favorite: Family) -> Int {
  if group.size < 2 { return 0 }
  var counts = [0; 7], sum = 0, stars = 0, low = 6, high = 1
  for morsel in group {
    counts[morsel.face] += 1
    sum += morsel.face
    stars += morsel.stars
    low = min(low, morsel.face)
    high = max(high, morsel.face)
  }

  is_run = counts.all(count => count <= 1) and high - low + 1 == group.size
  matches = if low == high { [0, 0, 2, 4, 6, 8, 10][group.size] } else { 0 }
  runs = if is_run { [0, 0, 0, 3, 4, 5, 8][group.size] } else { 0 }
  totals = if sum == 10 { 2 } else if sum == 21 { 4 } else { 0 }
  doubled = 2 * match favorite {
    :matches => matches
    :runs => runs
    :totals => totals
  }

  stars * max(max(matches, runs), max(totals, doubled))
}

// Deals each dumpling to each group in turn, or to a new one, which tries all 203 partitions.
fn model_best(rest: [Morsel], edit groups: List<List<Morsel>>, favorite: Family) -> Int {
  next = rest.first() else return groups.sum(group => model_points(group, favorite))
  groups.push([next])
  var best = model_best(rest[1..], edit groups, favorite)
  _ = groups.pop()
  for i in 0..groups.size {
    groups[i].push(next)
    best = max(best, model_best(rest[1..], edit groups, favorite))
    _ = groups[i].pop()
  }

  best
}

test "the score is the best of every partition" (bowl: [Morsel; 6], favorite: Family) {
  var groups = List<List<Morsel>>()
  expect score(best_division(bowl, favorite)) == model_best(bowl, edit groups, favorite)
}

test "each of the six is either in a combination or left out" (
  bowl: [Morsel; 6],
  favorite: Family,
) {
  best = best_division(bowl, favorite)
  shown = best.flat_map(it => morsels_at(bowl, it.places)) + left_out(bowl, best)
  expect shown.sorted_by(it => (it.face, it.stars)) == bowl.sorted_by(it => (it.face, it.stars))
}
