// Finds the best way to divide a bowl into combinations.
import ./combinations { Family, Kind, Morsel }

pub const bowl_size = 6

// A set of a bowl's six places, with a bit for each.
pub type Places = u8 where it < 64
const all_places: Places = 63

pub data Combination { kind: Kind, places: Places, points: Int }

pub fn includes(places: Places, place: Int) -> Bool {
  0 <= place < bowl_size and ((places >> place) & 1) == 1
}

// Two sets have a bit in common just when they have a place in common.
pub proof fn overlap_by_place(one: Places, other: Places) {
  claim ((one & other) != 0)
    == any place in 0..6 { includes(one, place) and includes(other, place) }
}

pub fn morsels_at(bowl: [Morsel], places: Places) -> List<Morsel> {
  // Each place gives its own dumpling, once, so places that don't overlap share no dumpling.
  spec chosen = range_list(0, bowl.size).filter(place => includes(places, place))
  claim result == chosen.map(place => bowl[place])

  var found = List<Morsel>()
  for place, morsel in bowl {
    if includes(places, place) { found.push(morsel) }
  }

  found
}

// The dumplings that are in none of the combinations.
pub fn left_out(bowl: [Morsel], division: [Combination]) -> List<Morsel> {
  List
    .filled_by(bowl.size, place => place)
    .filter(place => not division.any(combination => includes(combination.places, place)))
    .map(place => bowl[place])
}

pub fn score(division: [Combination]) -> Int {
  claim result == worth(division)

  division.sum(combination => combination.points)
}

// A claim adds up with this, which can't overflow however long the list is.
pub spec fn worth(division: [Combination]) -> Int {
  division.sum(combination => combination.points)
}

// The dumplings at the combination's places really make it, and it has the points that they earn.
pub spec fn is_in_bowl(combination: Combination, bowl: [Morsel], favorite: Family) -> Bool {
  opaque

  morsels = morsels_at(bowl, combination.places)
  combination.places != 0
    and combination.kind.is_made_by(morsels)
    and combination.points == combination.kind.points(morsels, favorite)
}

pub spec fn share_no_dumpling(division: [Combination]) -> Bool {
  every later in 0..division.size {
    every earlier in 0..later { (division[earlier].places & division[later].places) == 0 }
  }
}

pub spec fn is_division(division: [Combination], bowl: [Morsel], favorite: Family) -> Bool {
  share_no_dumpling(division)
    and every combination in division { is_in_bowl(combination, bowl, favorite) }
}

pub spec fn is_best_division(division: [Combination], bowl: [Morsel], favorite: Family) -> Bool {
  is_division(division, bowl, favorite) and every other: List<Combination> {
    if is_division(other, bowl, favorite) { worth(other) <= worth(division) }
  }
}

pub fn best_division(bowl: [Morsel], favorite: Family) -> List<Combination> {
  require bowl.size == bowl_size
  claim is_best_division(result, bowl, favorite)

  best_among(combinations_in(bowl, favorite), all_places)
}

fn combinations_in(bowl: [Morsel], favorite: Family) -> List<Combination> {
  claim every one: Combination { result.has(one) == is_in_bowl(one, bowl, favorite) }

  var found = List<Combination>()
  for places in 0..=all_places {
    invariant every one: Combination {
      found.has(one) == (one.places < places and is_in_bowl(one, bowl, favorite))
    }

    found.append(combinations_at(bowl, places, favorite))
  }

  found
}

// The same dumplings may make more than one combination, as two fives do.
fn combinations_at(bowl: [Morsel], places: Places, favorite: Family) -> List<Combination> {
  claim every one: Combination {
    result.has(one) == (one.places == places and is_in_bowl(one, bowl, favorite))
  }

  if places == 0 { return [] }
  morsels = morsels_at(bowl, places)
  Kind.all
    .filter(kind => kind.is_made_by(morsels))
    .map(kind => Combination { kind, places, points: kind.points(morsels, favorite) })
}

fn fits(combination: Combination, free: Places) -> Bool {
  combination.places != 0 and (combination.places & free) == combination.places
}

spec fn is_choice(chosen: [Combination], options: [Combination], free: Places) -> Bool {
  share_no_dumpling(chosen)
    and every combination in chosen { options.has(combination) and fits(combination, free) }
}

// Tries each option that fits in the free places, followed by the best use of what it leaves.
fn best_among(options: [Combination], free: Places) -> List<Combination> {
  claim is_choice(result, options, free)
  claim every other: List<Combination> {
    if is_choice(other, options, free) { worth(other) <= worth(result) }
  }

  var best = List<Combination>()
  for tried, option in options {
    invariant is_choice(best, options, free) and worth(best) >= 0
    invariant every other: List<Combination> {
      if is_choice(other, options, free)
          and other.size > 0
          and options[..tried].has(other[other.size - 1]) {
        worth(other) <= worth(best)
      }
    }

    if not fits(option, free) { continue }
    var division = best_among(options, free & ~option.places)
    prove every other: List<Combination> {
      if is_choice(other, options, free) and other.size > 0 and other[other.size - 1] == option {
        worth(other) <= worth(division) + option.points
      }
    } by {
      without_last(other, options, free)
    }

    proof with_one_more(division, option, options, free)
    division.push(option)
    if score(division) > score(best) { best = division }
  }

  best
}

proof fn without_last(chosen: [Combination], options: [Combination], free: Places) {
  claim if is_choice(chosen, options, free) and chosen.last() is some(last) {
    rest = chosen[..chosen.size - 1]
    is_choice(rest, options, free & ~last.places) and score(chosen) == score(rest) + last.points
  }
}

proof fn with_one_more(
  chosen: [Combination],
  option: Combination,
  options: [Combination],
  free: Places,
) {
  require options.has(option) and fits(option, free)
  require is_choice(chosen, options, free & ~option.places)
  claim is_choice(chosen + [option], options, free)
}
