import ./currents { dumpling_radius, pot_radius }
import ./vector { xy }

fn boil_for(edit meal: Meal, milliseconds: Int, aim: Vector?) {
  for _ in 0..milliseconds / 50 { _ = meal.advance(50, aim) }
}

test "a meal that's left alone ends with every skin burst and no points" {
  var meal = Meal(7, each(Heat.simmer, Heat.boil, Heat.furious))
  expect not meal.is_over()
  boil_for(edit meal, 240_000, none)
  expect meal.is_over()
  expect meal.burst_skins == 96 and meal.bowls.points() == 0
}

test "a loaded ladle highlights nothing, and the meal waits for it to be tipped" {
  var meal = Meal(7, :boil)
  boil_for(edit meal, 4000, xy(0.0, 0.0))
  meal.scoop()
  held = meal.ladle.size
  expect held > 0
  while meal.left_to_cook() > 0 {
    _ = meal.advance(50, xy(0.0, 0.0))
    expect meal.pot.highlighted() == []
  }

  expect not meal.is_over()
  meal.tip(:frog)
  expect meal.is_over()
  expect meal.bowls.of(:frog).size == held and meal.burst_skins == 96 - held
}

// Only another seam is ever painted over a seam.
fn is_seam_clear(floater: Floater, pot: Pot) -> Bool {
  floater.dumpling.stage == :split and pot.floaters.all(other => {
    other.id == floater.id
      or other.dumpling.stage != :split
      or other.position.distance_to(floater.position) > dumpling_radius
  })
}

data Turn { frames_to_wait: u8, target: u8, guest: Guest }
type Turns = List<Turn> where it.size <= 30

// Boils for one frame, and adds up the time for which each dumpling's seam has been in the clear.
fn watch_frame(edit meal: Meal, edit time_clear: Map<Int, Int>, step: Step, aim: Vector?) {
  for floater in meal.pot.floaters {
    expect floater.position.length() + dumpling_radius <= pot_radius
    if is_seam_clear(floater, meal.pot) { time_clear.get_or_insert(floater.id, 0) += step }
  }

  for burst in meal.advance(step, aim) { expect (time_clear.get(burst.id) else 0) >= 2000 }
}

test "however a meal is played, no seam is buried in the crowd, and the meal ends" (
  seed: Int,
  heat: Heat,
  is_screen_slow: Bool,
  turns: Turns,
) {
  set_time_limit(5m)
  step: Step = if is_screen_slow { 50 } else { 17 }
  var meal = Meal(seed, heat), time_clear = Map<Int, Int>()
  for turn in turns {
    for _ in 0..turn.frames_to_wait { watch_frame(edit meal, edit time_clear, step, none) }
    aim = meal.pot.floaters.get(turn.target % 20)?.position
    watch_frame(edit meal, edit time_clear, step, aim)
    meal.scoop()
    meal.tip(turn.guest)
  }

  for _ in 0..240_000 / step { watch_frame(edit meal, edit time_clear, step, none) }
  expect meal.is_over()
}
