// The three guests' bowls and orders, and the full bowls that have been served.
import ./combinations { Family, Morsel }
import ./division { Combination, bowl_size }
import ./orders { Order, Orders }

pub table Guest | label: Str | favorite: Family {
  panda         | "Panda"    | :matches
  fox           | "Fox"      | :runs
  frog          | "Frog"     | :totals
}

pub type Serving {
  pub readonly guest: Guest,
  pub readonly morsels: List<Morsel>,
  pub readonly combinations: List<Combination>,
  // The order that was open when it was served, and what it earned from that.
  pub readonly order: Order,
  pub readonly bonus: Int,
}
  claim @morsels.size == 6
  claim division.is_best_division(@combinations, @morsels, @guest.favorite)
  claim if @order.is_held_by(@morsels) { 30 <= @bonus <= 150 } else { @bonus == 0 }

pub fn Serving.new(guest: Guest, take morsels: List<Morsel>, order: Order, bonus: Int) -> Serving {
  require morsels.size == bowl_size
  proved require if order.is_held_by(morsels) { 30 <= bonus <= 150 } else { bonus == 0 }

  combinations = division.best_division(morsels, guest.favorite)
  Serving { guest, morsels, combinations, order, bonus }
}

pub fn Serving.points(self) -> Int { division.score(@combinations) + @bonus }

pub fn Serving.has_filled_order(self) -> Bool { @bonus > 0 }

pub type Bowls {
  waiting: [List<Morsel>; 3] = [[], [], []],
  pub readonly served: List<Serving> = [],
  pub readonly orders: Orders,
}
  // A full bowl is never left unscored.
  claim every bowl in @waiting { bowl.size < 6 }
  // Each bowl was judged against one of its own guest's orders.
  claim every serving in @served {
    serving.order == orders.order_in_series(@orders.seed, serving.guest, serving.order.number)
  }
  // An order that has paid is closed for good, so none pays twice.
  claim every serving in @served {
    serving.bonus == 0 or serving.order.number < @orders.of(serving.guest).number
  }
  claim every later, serving in @served {
    every earlier in @served[..later] {
      earlier.bonus == 0
        or earlier.guest != serving.guest
        or earlier.order.number < serving.order.number
    }
  }

pub fn Bowls.new(seed: Int) -> Bowls { Bowls { orders: Orders(seed) } }

pub fn Bowls.of(self, guest: Guest) -> [Morsel] { @waiting[Int(guest)] }

pub fn Bowls.points(self) -> Int {
  claim result == @served.sum(serving => division.worth(serving.combinations) + serving.bonus)

  @served.sum(serving => serving.points())
}

pub fn Bowls.orders_filled(self) -> Int { @served.count(serving => serving.has_filled_order()) }

pub fn Bowls.unserved_count(self) -> Int { @of(:panda).size + @of(:fox).size + @of(:frog).size }

pub spec fn Bowls.dumpling_count(self) -> Int { @unserved_count() + 6 * @served.size }

// These are the bowls from `before`, with just these dumplings added, in order, for this guest.
pub spec fn Bowls.follow_pouring(self, before: Bowls, guest: Guest, morsels: [Morsel]) -> Bool {
  if @served.size < before.served.size { return false }
  newly_served = @served[before.served.size..]
  identical(@served[..before.served.size], before.served[..])
    and every serving in newly_served { serving.guest == guest }
    and newly_served.flat_map(serving => serving.morsels) + @of(guest) == before.of(guest) + morsels
    and every other: Guest { other == guest or @of(other) == before.of(other) }
}

// Each bowl that's been served since `before` was judged in turn, against the order and the bonus
// as the earlier ones left them. Nothing else has happened to the orders.
pub spec fn Bowls.follow_judging(self, before: Bowls, guest: Guest) -> Bool {
  if @served.size < before.served.size { return false }
  newly_served = @served[before.served.size..]
  (number, bonus) = (before.orders.of(guest).number, before.orders.bonus)
  are_judged_in_turn = every i, serving in newly_served {
    filled_earlier = newly_served[..i].count(it => it.bonus > 0)
    serving.order.number == number + filled_earlier
      and (serving.bonus == 0 or serving.bonus == min(bonus + 30 * filled_earlier, 150))
  }

  filled = newly_served.count(it => it.bonus > 0)
  are_judged_in_turn
    and @orders.of(guest).number == number + filled
    and @orders.bonus == min(bonus + 30 * filled, 150)
    and @orders.seed == before.orders.seed
    and @orders.missed == before.orders.missed
    and every other: Guest {
      other == guest or @orders.of(other) == before.orders.of(other)
    }
}

// A bowl is served as soon as it's full, and what doesn't fit starts the guest's next one.
pub fn Bowls.pour(edit self, guest: Guest, morsels: [Morsel]) {
  claim @dumpling_count() == old @dumpling_count() + morsels.size
  claim @follow_pouring(old self, guest, morsels)
  claim @follow_judging(old self, guest)

  for poured, morsel in morsels {
    invariant @follow_pouring(old self, guest, morsels[..poured])
    invariant @follow_judging(old self, guest)

    @add(guest, morsel)
  }
}

fn Bowls.add(edit self, guest: Guest, morsel: Morsel) {
  claim @dumpling_count() == old @dumpling_count() + 1
  claim @follow_pouring(old self, guest, [morsel])
  claim @follow_judging(old self, guest)

  edit bowl = @waiting[Int(guest)]
  bowl.push(morsel)
  if bowl.size < bowl_size { return }
  full = replace(edit bowl, [])
  order = @orders.of(guest)
  bonus = @orders.judge(guest, full)
  @served.push(Serving(guest, full, order, bonus))
}

// The bowls that pouring these would serve.
pub fn Bowls.servings_for(self, guest: Guest, morsels: [Morsel]) -> List<Serving> {
  var trial = self
  trial.pour(guest, morsels)
  trial.served[@served.size..]
}

pub fn Bowls.miss_order(edit self, guest: Guest) { @orders.miss(guest) }

pub fn Bowls.lower_bonus(edit self, bursts: Size) { @orders.lower_bonus(bursts) }

// No bowl has changed, whether it's waiting or served, whatever has become of the orders.
pub spec fn Bowls.are_untouched_since(self, before: Bowls) -> Bool {
  identical(@waiting, before.waiting) and identical(@served, before.served)
}
