import ./combinations { Face, plain }
import ./currents { dumpling_radius, pot_radius }
import ./orders { Faces, pot_with, series }
import ./vector { xy }

fn boil_for(edit meal: Meal, milliseconds: Int, aim: Vector?) {
  for _ in 0..milliseconds / 50 { _ = meal.advance(50, aim) }
}

test "a meal that's left alone ends with every skin burst and no points" {
  var meal = Meal(7, each(Heat.simmer, Heat.boil, Heat.furious))
  expect not meal.is_over()
  boil_for(edit meal, 240_000, none)
  expect meal.is_over()
  expect meal.burst_skins == 96 and meal.bowls.points() == 0
}

test "a loaded ladle highlights nothing, and the meal waits for it to be tipped" {
  var meal = Meal(7, :boil)
  boil_for(edit meal, 4000, xy(0.0, 0.0))
  meal.scoop()
  held = meal.ladle.size
  expect held > 0
  while meal.left_to_cook() > 0 {
    _ = meal.advance(50, xy(0.0, 0.0))
    expect meal.pot.highlighted() == []
  }

  expect not meal.is_over()
  meal.tip(:frog)
  expect meal.is_over()
  expect meal.bowls.of(:frog).size == held and meal.burst_skins == 96 - held
}

// Only another seam is ever painted over a seam.
fn is_seam_clear(floater: Floater, pot: Pot) -> Bool {
  floater.dumpling.stage == :split and pot.floaters.all(other => {
    other.id == floater.id
      or other.dumpling.stage != :split
      or other.position.distance_to(floater.position) > dumpling_radius
  })
}

data Turn { frames_to_wait: u8, target: u8, guest: Guest, is_stirred: Bool }
type Turns = List<Turn> where it.size <= 30

// Boils for one frame, and adds up the time for which each dumpling's seam has been in the clear.
fn watch_frame(edit meal: Meal, edit time_clear: Map<Int, Int>, step: Step, aim: Vector?) {
  for floater in meal.pot.floaters {
    expect floater.position.length() + dumpling_radius <= pot_radius
    if is_seam_clear(floater, meal.pot) { time_clear.get_or_insert(floater.id, 0) += step }
  }

  for burst in meal.advance(step, aim) { expect (time_clear.get(burst.id) else 0) >= 2000 }
}

test "however a meal is played, no seam is buried in the crowd, and the meal ends" (
  seed: Int,
  heat: Heat,
  is_screen_slow: Bool,
  turns: Turns,
) {
  set_time_limit(5m)
  step: Step = if is_screen_slow { 50 } else { 17 }
  var meal = Meal(seed, heat), time_clear = Map<Int, Int>()
  for turn in turns {
    if turn.is_stirred { meal.stir() }
    for _ in 0..turn.frames_to_wait { watch_frame(edit meal, edit time_clear, step, none) }
    aim = meal.pot.floaters.get(turn.target % 20)?.position
    watch_frame(edit meal, edit time_clear, step, aim)
    meal.scoop()
    meal.tip(turn.guest)
  }

  for _ in 0..240_000 / step { watch_frame(edit meal, edit time_clear, step, none) }
  expect meal.is_over()
}

// A stir in every frame brings whole crowds up together, and splits them as soon as they're up.
test "no seam is buried in a pot that's stirred without a rest" {
  set_time_limit(5m)
  heat = each(Heat.simmer, Heat.boil, Heat.furious)
  step: Step = each(50, 17)
  var meal = Meal(each(0..10), heat), time_clear = Map<Int, Int>()
  while not meal.is_over() {
    meal.stir()
    watch_frame(edit meal, edit time_clear, step, none)
  }

  expect meal.burst_skins == 96
}

// The numbers of the dumplings that are up with this many stars.
fn showing(meal: Meal, stars: Int) -> Text {
  up = meal.pot.floaters.map(it => it.dumpling).filter(it => it.is_up() and it.stars == stars)
  up.map(it => "{it.morsel().face}").sorted().join(" ")
}

fn surface(meal: Meal) -> List<Text> { [1, 2, 3].map(stars => showing(meal, stars)) }

test "a stir rerolls all that's up, and a second stir does it again" {
  var meal = Meal(7, :boil)
  boil_for(edit meal, 4000, none)
  expect surface(meal) == ["1 1 2 2 3 4 5 5 6 6 6 6", "", ""]
  meal.stir()

  // These are just before and at 4.25, 5.3 and 5.4 seconds.
  for (time, ones) in [(200, ""), (50, "6"), (1000, "6"), (50, "4 6"), (50, "4 6")] {
    boil_for(edit meal, time, none)
    expect surface(meal) == [ones, "", ""]
  }

  boil_for(edit meal, 50, none)
  expect surface(meal) == ["4 6", "1 1 1 1 2 2 3 4 4 5 5 6", ""]
  expect (meal.left_to_cook(), meal.burst_skins) == (96, 0)

  boil_for(edit meal, 600, none)
  expect meal.pot.floaters.count(it => it.dumpling.is_up()) == 14
  meal.stir()
  expect surface(meal) == ["", "", ""]
  boil_for(edit meal, 1350, none)
  expect surface(meal)[1..] == ["", ""]
  boil_for(edit meal, 50, none)
  expect surface(meal)[1..] == ["2 3", "1 2 4 4 4 5 5 5 5 6 6 6"]
}

test "a stir does nothing while nothing is up" {
  var meal = Meal(7, :boil)
  boil_for(edit meal, 1000, none)
  meal.stir()
  boil_for(edit meal, 500, none)
  expect surface(meal) == ["", "", ""]
  boil_for(edit meal, 50, none)
  expect surface(meal) == ["6", "", ""]
}

test "on Simmer, a stir gives the same numbers, for Simmer's own times" {
  var meal = Meal(7, :simmer)
  boil_for(edit meal, 5000, none)
  twelve = meal.pot.floaters.filter(it => it.dumpling.is_up()).map(it => it.id)
  meal.stir()
  boil_for(edit meal, 1850, none)
  expect showing(meal, 2) == ""
  boil_for(edit meal, 50, none)
  expect showing(meal, 2) == "1 1 1 1 2 2 3 4 4 5 5 6"
  for (time, up) in [(5950, 12), (50, 0)] {
    boil_for(edit meal, time, none)
    expect meal.pot.floaters.count(it => twelve.has(it.id) and it.dumpling.is_up()) == up
  }
}

// Tips these numbers, with one star each, in place of as many dumplings from the tray.
fn serve(edit meal: Meal, guest: Guest, faces: [Face]) {
  meal = Meal { ..meal, tray: meal.tray[faces.size..], ladle: plain(faces) }
  meal.tip(guest)
}

fn clocks(meal: Meal) -> List<Int> { Guest.all.map(guest => meal.time_left(guest)) }

test "an order lasts 45, 30 or 20 seconds, and then the next has its full time" {
  (heat, time) = each((Heat.simmer, 45_000), (Heat.boil, 30_000), (Heat.furious, 20_000))
  var meal = Meal(7, heat)
  boil_for(edit meal, time - 50, none)
  _ = meal.advance(49, none)
  expect (clocks(meal), meal.bowls.orders.missed) == ([1, 1, 1], 0)
  _ = meal.advance(each(1, 50), none)
  expect (clocks(meal), meal.bowls.orders.missed) == ([time, time, time], 3)
}

test "only a bowl that fills the order starts its guest's clock again" {
  var meal = Meal(pot_with(:panda, [[6, 6, 6]]), :boil)
  serve(edit meal, :panda, [6, 6, 3, 5, 2])
  boil_for(edit meal, 4000, none)
  is_filled = each(true, false)
  serve(edit meal, :panda, if is_filled { [6, 5, 2] } else { [5, 2, 6] })
  expect clocks(meal) == [if is_filled { 30_000 } else { 26_000 }, 26_000, 26_000]
}

test "an order can be filled until its last frame, and missing it leaves the bowl as it was" {
  var meal = Meal(pot_with(:fox, [[2, 3, 4], [4, 5, 6]]), :boil)
  serve(edit meal, :fox, [2, 3, 4, 4, 4])
  (time, points) = each((29_950, 60), (30_000, 30))
  boil_for(edit meal, time, none)
  expect meal.bowls.of(:fox) == plain([2, 3, 4, 4, 4])
  serve(edit meal, :fox, [4])
  expect meal.bowls.points() == points
  expect meal.bowls.orders.of(:fox).faces == [4, 5, 6]
}

// A run of six fills any order of Fox's.
fn fill_orders(edit meal: Meal, count: Int) {
  for _ in 0..count { serve(edit meal, :fox, [1, 2, 3, 4, 5, 6]) }
}

test "the bonus stops at 150, and two bursts in one frame lower it twice but take no points" {
  var meal = Meal(7, :boil)
  fill_orders(edit meal, 6)
  expect meal.bowls.served.map(serving => serving.bonus) == [30, 60, 90, 120, 150, 150]
  points = meal.bowls.points()

  // These two are ahead of the rest, and split together.
  var pot = Pot()
  for _ in 0..2 { pot.add(Dumpling([1, 1, 1])) }
  meal = Meal { ..meal, tray: meal.tray[2..], pot }
  while meal.burst_skins == 0 { _ = meal.advance(50, none) }
  expect (meal.burst_skins, meal.bowls.orders.bonus, meal.bowls.points()) == (2, 130, points)
  fill_orders(edit meal, 1)
  expect (meal.bowls.served[6].bonus, meal.bowls.orders.bonus) == (130, 150)
}

test "the bursts of overcooked dumplings are counted, and each lowers the bonus" {
  var meal = Meal(7, :boil)
  fill_orders(edit meal, 4)
  var pot = Pot()
  for _ in 0..2 { pot.add(Dumpling([1, 1, 1])) }
  meal = Meal { ..meal, tray: meal.tray[2..], pot }
  for _ in 0..3 {
    boil_for(edit meal, 1400, none)
    meal.stir()
  }

  boil_for(edit meal, 2400, none)
  expect (meal.burst_skins, meal.bowls.orders.bonus) == (0, 150)
  boil_for(edit meal, 50, none)
  expect (meal.burst_skins, meal.bowls.orders.bonus) == (2, 130)
}

test "a meal that's left alone misses 12 orders, and no more once it's over" {
  var meal = Meal(7, :boil), time = 0
  while not meal.is_over() {
    _ = meal.advance(50, none)
    time += 50
  }

  expect time / 1000 == 136
  boil_for(edit meal, 60_000, none)
  expect (meal.bowls.orders_filled(), meal.bowls.orders.missed) == (0, 12)
  expect meal.bowls.orders.bonus == 30
}

// A model of "Orders and the bonus" in README.md. It's told only what was poured and what burst.
data Model {
  series: List<List<Faces>>,
  placed: [Int; 3] = [0; 3],
  waited: [Int; 3] = [0; 3],
  bowls: [List<Face>; 3] = [[], [], []],
  bonus: Int = 30,
  earned: List<Int> = [],
  missed: Int = 0,
}

fn Model.begin_order(edit self, seat: Int) {
  @placed[seat] += 1
  @waited[seat] = 0
}

fn Model.pass(edit self, step: Int, heat: Heat, bursts: Int) {
  for _ in 0..bursts {
    if @bonus > 30 { @bonus -= 10 }
  }

  for seat in 0..3 {
    @waited[seat] += step
    if @waited[seat] < [45_000, 30_000, 20_000][Int(heat)] { continue }
    @missed += 1
    @begin_order(seat)
  }
}

fn Model.pour(edit self, seat: Int, face: Face) {
  @bowls[seat].push(face)
  if @bowls[seat].size < 6 { return }
  var left = replace(edit @bowls[seat], [])
  for wanted in @series[seat][@placed[seat]] {
    if left.find(wanted) is some(place) { _ = left.remove(place) }
  }

  @earned.push(if left.size == 3 { @bonus } else { 0 })
  if left.size > 3 { return }
  @bonus = min(@bonus + 30, 150)
  @begin_order(seat)
}

fn pass_frame(edit meal: Meal, edit model: Model, step: Step, aim: Vector?) {
  was_over = meal.is_over()
  bursts = meal.advance(step, aim).size
  if not was_over { model.pass(step, meal.heat, bursts) }
}

test "however a meal is played, its orders come in the pot's series and pay as a plain model does" (
  seed: Int,
  heat: Heat,
  is_screen_slow: Bool,
  turns: Turns,
) {
  set_time_limit(5m)
  step: Step = if is_screen_slow { 50 } else { 17 }
  var meal = Meal(seed, heat), model = Model { series: Guest.all.map(it => series(seed, it, 40)) }

  // Few lists are long enough to fill many bowls, so each is played several times.
  for turn in turns + turns + turns {
    for _ in 0..turn.frames_to_wait { pass_frame(edit meal, edit model, step, none) }
    pass_frame(edit meal, edit model, step, meal.pot.floaters.get(turn.target % 12)?.position)
    meal.scoop()
    if turn.is_stirred { meal.stir() }
    offer = meal.bowls.servings_for(turn.guest, meal.ladle).sum(serving => serving.points())
    before = meal.bowls.points()
    for morsel in meal.ladle { model.pour(Int(turn.guest), morsel.face) }
    meal.tip(turn.guest)
    expect meal.bowls.points() == before + offer
    expect meal.bowls.served.map(serving => serving.bonus) == model.earned
    expect (meal.bowls.orders.bonus, meal.bowls.orders.missed) == (model.bonus, model.missed)
    for seat, guest in Guest.all {
      expect meal.bowls.orders.of(guest).faces == model.series[seat][model.placed[seat]]
      expect meal.time_left(guest) == heat.time_open - model.waited[seat]
    }
  }
}
