// What the guests order, what it takes to fill an order, and the bonus for doing so.
import random
import ./bowls { Guest }
import ./combinations { Face, Morsel }

// From the lowest to the highest, so the same numbers are always written the same way.
pub type Faces = [Face; 3]

// `number` is how many orders the guest has placed before this one.
pub data Order { number: Size, faces: Faces }

table menu(guest: Guest) -> List<Faces> {
  :panda => [[1, 1, 1], [2, 2, 2], [3, 3, 3], [4, 4, 4], [5, 5, 5], [6, 6, 6]]
  :fox   => [[1, 2, 3], [2, 3, 4], [3, 4, 5], [4, 5, 6]]
  :frog  => [[1, 3, 6], [1, 4, 5], [2, 2, 6], [2, 3, 5], [2, 4, 4], [3, 3, 4]]
}

pub spec fn Order.suits(self, guest: Guest) -> Bool {
  (low, middle, high) = (@faces[0], @faces[1], @faces[2])
  low <= middle <= high and match guest {
    :panda => low == high
    :fox => middle == low + 1 and high == low + 2
    :frog => low + middle + high == 10
  }
}

// Each order has a stream of the pot's seed to itself, and stream 0 rolls the dumplings. So nothing
// that the player does can change either.
fn draw(seed: Int, guest: Guest, number: Size, choices: [Faces]) -> Order {
  var rng = random.stream(seed, 1 + 3 * number + Int(guest))
  Order { number, faces: choices[rng.below(choices.size)] }
}

pub fn first_order(seed: Int, guest: Guest) -> Order {
  claim result.suits(guest) and result.number == 0

  draw(seed, guest, 0, menu(guest))
}

pub fn Order.next(self, seed: Int, guest: Guest) -> Order {
  claim result.suits(guest) and result.number == @number + 1 and result.faces != @faces

  draw(seed, guest, @number + 1, menu(guest).filter(faces => faces != @faces))
}

// The guest's order with this number, in the pot with this seed.
pub spec fn order_in_series(seed: Int, guest: Guest, number: Size) -> Order {
  if number == 0 {
    first_order(seed, guest)
  } else {
    order_in_series(seed, guest, number - 1).next(seed, guest)
  }
}

// The rule as a player would put it. This shares no code with is_filled_by, which it checks.
pub spec fn Order.is_held_by(self, bowl: [Morsel]) -> Bool {
  any a in 0..6 {
    any b in 0..6 {
      any c in 0..6 {
        bowl.size == 6
          and a != b
          and b != c
          and a != c
          and bowl[a].face == @faces[0]
          and bowl[b].face == @faces[1]
          and bowl[c].face == @faces[2]
      }
    }
  }
}

// Whether the bowl has a dumpling for this one of the three numbers, after those before it.
pub fn Order.has_match(self, place: Int, bowl: [Morsel]) -> Bool {
  face = @faces[place]
  bowl.count(morsel => morsel.face == face) > @faces[..place].count(other => other == face)
}

pub fn Order.is_filled_by(self, bowl: [Morsel]) -> Bool {
  require bowl.size == 6
  claim result == @is_held_by(bowl)

  @has_match(0, bowl) and @has_match(1, bowl) and @has_match(2, bowl)
}

pub const lowest_bonus = 30
pub const highest_bonus = 150
pub const bonus_rise = 30
pub const burst_cost = 10

pub type Bonus = Int where lowest_bonus <= it <= highest_bonus

// The order that each guest has open, and the one bonus that they share.
pub type Orders {
  pub readonly seed: Int,
  open: [Order; 3],
  pub readonly bonus: Bonus = lowest_bonus,
  pub readonly missed: Int = 0,
}
  // However the meal is played, each guest's orders are the pot's own.
  claim every guest: Guest {
    order = @open[Int(guest)]
    order.suits(guest) and order == order_in_series(@seed, guest, order.number)
  }

pub fn Orders.new(seed: Int) -> Orders {
  Orders {
    seed,
    open: [first_order(seed, :panda), first_order(seed, :fox), first_order(seed, :frog)],
  }
}

pub fn Orders.of(self, guest: Guest) -> Order { @open[Int(guest)] }

fn Orders.take_next(edit self, guest: Guest) { @open[Int(guest)] = @of(guest).next(@seed, guest) }

// Returns what a bowl that's being served earns from its guest's order, which may be nothing.
pub fn Orders.judge(edit self, guest: Guest, bowl: [Morsel]) -> Int {
  require bowl.size == 6

  if not @of(guest).is_filled_by(bowl) { return 0 }
  earned = @bonus
  @bonus = min(earned + bonus_rise, highest_bonus)
  @take_next(guest)
  earned
}

pub fn Orders.miss(edit self, guest: Guest) {
  @missed += 1
  @take_next(guest)
}

pub fn Orders.lower_bonus(edit self, bursts: Size) {
  @bonus = max(@bonus - burst_cost * bursts, lowest_bonus)
}

// Whether a burst lowers the bonus, or the earlier ones in its frame have taken it to its lowest.
pub fn is_lowered_by_burst(bonus: Bonus, earlier_bursts: Size) -> Bool {
  bonus - burst_cost * earlier_bursts > lowest_bonus
}
