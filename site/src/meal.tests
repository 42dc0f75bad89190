import ./vector { xy }

fn boil_for(edit meal: Meal, milliseconds: Int, aim: Vector?) {
  for _ in 0..milliseconds / 50 { _ = meal.advance(50, aim) }
}

test "a meal that's left alone ends with every skin burst and no points" {
  var meal = Meal(7, each(Heat.simmer, Heat.boil, Heat.furious))
  expect not meal.is_over()
  boil_for(edit meal, 240_000, none)
  expect meal.is_over()
  expect meal.burst_skins == 96 and meal.bowls.points() == 0
}

test "a loaded ladle highlights nothing, and the meal waits for it to be tipped" {
  var meal = Meal(7, :boil)
  boil_for(edit meal, 4000, xy(0.0, 0.0))
  meal.scoop()
  held = meal.ladle.size
  expect held > 0
  while meal.left_to_cook() > 0 {
    _ = meal.advance(50, xy(0.0, 0.0))
    expect meal.pot.highlighted() == []
  }

  expect not meal.is_over()
  meal.tip(:frog)
  expect meal.is_over()
  expect meal.bowls.of(:frog).size == held and meal.burst_skins == 96 - held
}
