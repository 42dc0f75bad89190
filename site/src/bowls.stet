// The three guests' bowls and orders, and the full bowls that have been served.
import ./combinations { Family, Morsel }
import ./division { Combination, bowl_size }
import ./orders { Order, Orders }

pub table Guest | label: Str | favorite: Family {
  panda         | "Panda"    | :matches
  fox           | "Fox"      | :runs
  frog          | "Frog"     | :totals
}

pub type Serving {
  pub readonly guest: Guest,
  pub readonly morsels: List<Morsel>,
  pub readonly combinations: List<Combination>,
  // The order that was open when it was served, and what it earned from that.
  pub readonly order: Order,
  pub readonly bonus: Int,
}
  claim @morsels.size == 6
  claim division.is_best_division(@combinations, @morsels, @guest.favorite)

pub fn Serving.new(guest: Guest, take morsels: List<Morsel>, order: Order, bonus: Int) -> Serving {
  require morsels.size == bowl_size

  combinations = division.best_division(morsels, guest.favorite)
  Serving { guest, morsels, combinations, order, bonus }
}

pub fn Serving.points(self) -> Int { division.score(@combinations) + @bonus }

pub fn Serving.has_filled_order(self) -> Bool { @bonus > 0 }

pub type Bowls {
  waiting: [List<Morsel>; 3] = [[], [], []],
  pub readonly served: List<Serving> = [],
  pub readonly orders: Orders,
}
  // A full bowl is never left unscored.
  claim every bowl in @waiting { bowl.size < 6 }

pub fn Bowls.new(seed: Int) -> Bowls { Bowls { orders: Orders(seed) } }

pub fn Bowls.of(self, guest: Guest) -> [Morsel] { @waiting[Int(guest)] }

pub fn Bowls.points(self) -> Int {
  claim result == @served.sum(serving => division.worth(serving.combinations) + serving.bonus)

  @served.sum(serving => serving.points())
}

pub fn Bowls.orders_filled(self) -> Int { @served.count(serving => serving.has_filled_order()) }

pub fn Bowls.unserved_count(self) -> Int { @of(:panda).size + @of(:fox).size + @of(:frog).size }

pub spec fn Bowls.dumpling_count(self) -> Int { @unserved_count() + 6 * @served.size }

// These are the bowls from `before`, with just these dumplings added, in order, for this guest.
pub spec fn Bowls.follow_pouring(self, before: Bowls, guest: Guest, morsels: [Morsel]) -> Bool {
  if @served.size < before.served.size { return false }
  newly_served = @served[before.served.size..]
  identical(@served[..before.served.size], before.served[..])
    and every serving in newly_served { serving.guest == guest }
    and newly_served.flat_map(serving => serving.morsels) + @of(guest) == before.of(guest) + morsels
    and every other: Guest { other == guest or @of(other) == before.of(other) }
}

// A bowl is served as soon as it's full, and what doesn't fit starts the guest's next one.
pub fn Bowls.pour(edit self, guest: Guest, morsels: [Morsel]) {
  claim @dumpling_count() == old @dumpling_count() + morsels.size
  claim @follow_pouring(old self, guest, morsels)

  for poured, morsel in morsels {
    invariant @follow_pouring(old self, guest, morsels[..poured])

    @add(guest, morsel)
  }
}

fn Bowls.add(edit self, guest: Guest, morsel: Morsel) {
  claim @dumpling_count() == old @dumpling_count() + 1
  claim @follow_pouring(old self, guest, [morsel])

  edit bowl = @waiting[Int(guest)]
  bowl.push(morsel)
  if bowl.size < bowl_size { return }
  full = replace(edit bowl, [])
  order = @orders.of(guest)
  bonus = @orders.judge(guest, full)
  @served.push(Serving(guest, full, order, bonus))
}

// The bowls that pouring these would serve.
pub fn Bowls.servings_for(self, guest: Guest, morsels: [Morsel]) -> List<Serving> {
  var trial = self
  trial.pour(guest, morsels)
  trial.served[@served.size..]
}

pub fn Bowls.miss_order(edit self, guest: Guest) { @orders.miss(guest) }

pub fn Bowls.lower_bonus(edit self, bursts: Size) { @orders.lower_bonus(bursts) }

// No bowl has changed, whether it's waiting or served, whatever has become of the orders.
pub spec fn Bowls.are_untouched_since(self, before: Bowls) -> Bool {
  identical(@waiting, before.waiting) and identical(@served, before.served)
}
