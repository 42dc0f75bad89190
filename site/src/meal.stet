// One game. Dumplings go from the tray to the pot, and from there to the ladle and a bowl, unless
// they burst. It's over when none is left to cook or to pour.
import random
import ./bowls { Bowls, Guest }
import ./combinations { Morsel }
import ./dumpling { Dumpling, Heat, Step }
import ./pot { Floater, Pot }
import ./vector { Vector }

pub const meal_size = 96

// The cook hurries while the pot has fewer than this, and stops when it's crowded.
const sparse_pot = 12
const crowded_pot = 20

// How many the cook drops in during one dumpling's usual time afloat.
const hurried_drops = 30
const steady_drops = 4

pub type Meal {
  pub readonly heat: Heat,
  tray: List<Dumpling>,
  pub readonly pot: Pot = Pot(),
  pub readonly ladle: List<Morsel> = [],
  pub readonly bowls: Bowls,
  pub readonly burst_skins: Int = 0,
  time_since_drop: Int = 0,
  // For each guest's order. These change in every frame, so they're kept out of the bowls, whose
  // every change makes the placemats score them again.
  clocks: [Int; 3],
}
  // No dumpling is ever lost, or counted twice.
  claim @tray.size + @pot.floaters.size + @ladle.size + @bowls.dumpling_count() + @burst_skins == 96
  claim every dumpling in @tray { dumpling.stage == :under }
  claim every left in @clocks { 0 < left <= @heat.time_open }

// The same seed gives the same dumplings, with the same rolls, and the same series of orders.
pub fn Meal.new(seed: Int, heat: Heat) -> Meal {
  claim result.bowls.orders.seed == seed and result.bowls.orders.bonus == 30
  claim every guest: Guest {
    result.bowls.orders.of(guest).number == 0 and result.time_left(guest) == heat.time_open
  }

  var rng = random.new(seed)
  Meal {
    heat,
    tray: List.filled_by(meal_size, _ => Dumpling.rolled(edit rng)),
    bowls: Bowls(seed),
    clocks: [heat.time_open; 3],
  }
}

pub fn Meal.left_to_cook(self) -> Int { @tray.size + @pot.floaters.size }

// In milliseconds, until the guest's order runs out.
pub fn Meal.time_left(self, guest: Guest) -> Int { @clocks[Int(guest)] }

pub fn Meal.is_over(self) -> Bool {
  // The tally accounts for every dumpling.
  claim result == (@bowls.dumpling_count() + @burst_skins == 96)

  @left_to_cook() == 0 and @ladle.is_empty()
}

// What's in the ladle, or else what would be if it were released now.
pub fn Meal.on_offer(self) -> List<Morsel> {
  if @ladle.is_empty() { @pot.highlighted() } else { @ladle }
}

// Moves on by one frame, with the ladle held over `aim`. It returns the dumplings that burst.
pub fn Meal.advance(edit self, step: Step, aim: Vector?) -> List<Floater> {
  claim @burst_skins == old @burst_skins + result.size
  claim every burst in result {
    any before in old @pot.floaters { before.id == burst.id and before.dumpling.has_warned(step) }
  }

  // Each dumpling has cooked for this step and no longer, so no warning is cut short, and no star
  // is lost under the broth. A new one starts out of sight.
  claim every after in @pot.floaters {
    is_new = every before in old @pot.floaters { before.id != after.id }
    if is_new {
      after.dumpling.stage == :under
    } else {
      after.follows_one_of(old @pot.floaters, step)
    }
  }

  // None leaves the pot without a warning, whether or not it's reported as burst.
  claim every before in old @pot.floaters {
    before.dumpling.has_warned(step) or any after in @pot.floaters { after.id == before.id }
  }

  // The marks are true of the pot as this frame leaves it, which is how it will be painted.
  claim @pot.is_marked_for(if @ladle.is_empty() { aim } else { none })

  // Whatever has been scooped is safe from the heat.
  claim identical(@ladle, old @ladle) and @bowls.are_untouched_since(old @bowls)

  // Each burst lowers the bonus by 10, and nothing else in a frame changes it.
  claim @bowls.orders.bonus == max(old @bowls.orders.bonus - 10 * result.size, 30)

  // An order is missed just when its time is up, and no clock runs once the meal is over.
  spec passed = if (old self).is_over() { 0 } else { step }
  claim every guest: Guest {
    (left, order) = ((old self).time_left(guest) - passed, (old @bowls).orders.of(guest))
    if left > 0 {
      @time_left(guest) == left and @bowls.orders.of(guest) == order
    } else {
      @time_left(guest) == @heat.time_open and @bowls.orders.of(guest).number == order.number + 1
    }
  }

  claim @bowls.orders.missed
    == old @bowls.orders.missed + Guest.all.count(guest => (old self).time_left(guest) <= passed)
  claim @bowls.orders.seed == old @bowls.orders.seed

  if not @is_over() {
    for guest in Guest.all { @run_clock(guest, step) }
  }

  burst = @pot.cook(step, @heat)
  @burst_skins += burst.size
  @bowls.lower_bonus(burst.size)
  @top_up(step)
  @pot.drift(step)
  @pot.highlight(if @ladle.is_empty() { aim } else { none })
  burst
}

fn Meal.run_clock(edit self, guest: Guest, step: Step) {
  if step < @time_left(guest) {
    @clocks[Int(guest)] -= step
  } else {
    @bowls.miss_order(guest)
    @clocks[Int(guest)] = @heat.time_open
  }
}

fn Meal.top_up(edit self, step: Step) {
  @time_since_drop += step
  drops = if @pot.floaters.size < sparse_pot { hurried_drops } else { steady_drops }
  gap = @heat.time_afloat / drops
  if @time_since_drop < gap or @pot.floaters.size >= crowded_pot { return }
  dumpling = @tray.pop() else return
  @pot.add(dumpling)
  @time_since_drop = 0
}

pub fn Meal.stir(edit self) {
  claim @pot.follows_stirring(old @pot)

  // The ladle, the bowls, the points, the orders, their clocks and the tray are as they were.
  claim identical(self, Meal { ..old self, pot: @pot })

  @pot.stir()
}

pub fn Meal.scoop(edit self) {
  spec marked = (old @pot.floaters).filter(floater => floater.is_highlighted)
  claim @ladle == old @ladle + marked.map(floater => floater.dumpling.morsel())
  claim identical(@pot.floaters, (old @pot.floaters).filter(floater => not floater.is_highlighted))
  claim identical(self, Meal { ..old self, pot: @pot, ladle: @ladle })

  @ladle.append(@pot.scoop())
}

pub fn Meal.tip(edit self, guest: Guest) {
  claim @bowls.follow_pouring(old @bowls, guest, old @ladle)
  claim identical(self, Meal { ..old self, ladle: [], bowls: @bowls, clocks: @clocks })
  claim @bowls.follow_judging(old @bowls, guest)

  // It scores just what the placemat was told that it would.
  spec offer = (old @bowls).servings_for(guest, old @ladle)
  claim @bowls.served == old @bowls.served + offer

  // A new order has its full time, and every other clock runs on.
  claim every seated: Guest {
    is_new = @bowls.orders.of(seated).number != (old @bowls).orders.of(seated).number
    @time_left(seated) == if is_new { @heat.time_open } else { (old self).time_left(seated) }
  }

  order = @bowls.orders.of(guest)
  @bowls.pour(guest, @ladle)
  @ladle.clear()
  if @bowls.orders.of(guest) != order { @clocks[Int(guest)] = @heat.time_open }
}
