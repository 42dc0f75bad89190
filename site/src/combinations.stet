// What counts as a combination, and what one is worth.

pub type Face = Int where 1 <= it <= 6

// A dumpling gains a star each time that it surfaces.
pub type Stars = Int where 1 <= it <= 5

// A dumpling that has left the pot, so that its number and its stars no longer change.
pub data Morsel { face: Face, stars: Stars }

pub type Family = matches | runs | totals

pub table Kind | label: Str     | family: Family | multiplier: Int {
  pair         | "Pair"         | :matches       | 2
  three_alike  | "Three alike"  | :matches       | 4
  four_alike   | "Four alike"   | :matches       | 6
  five_alike   | "Five alike"   | :matches       | 8
  six_alike    | "Six alike"    | :matches       | 10
  run_of_three | "Run of three" | :runs          | 3
  run_of_four  | "Run of four"  | :runs          | 4
  run_of_five  | "Run of five"  | :runs          | 5
  run_of_six   | "Run of six"   | :runs          | 8
  ten          | "Total of 10"  | :totals        | 2
  twenty_one   | "Total of 21"  | :totals        | 4
}

// The rules as a player would put them. These share no code with is_made_by, which they check.
spec fn is_match(morsels: [Morsel], count: Int) -> Bool {
  morsels.size == count and any face in 1..=6 {
    every morsel in morsels { morsel.face == face }
  }
}

spec fn is_run(morsels: [Morsel], length: Int) -> Bool {
  morsels.size == length and any lowest in 1..=6 { has_run_from(morsels, lowest) }
}

spec fn has_run_from(morsels: [Morsel], lowest: Int) -> Bool {
  every face in lowest..lowest + morsels.size {
    any morsel in morsels { morsel.face == face }
  }
}

// Whether all of these dumplings together, in any order, make this combination.
pub fn Kind.is_made_by(self, morsels: [Morsel]) -> Bool {
  claim result == match self {
    :pair => is_match(morsels, 2)
    :three_alike => is_match(morsels, 3)
    :four_alike => is_match(morsels, 4)
    :five_alike => is_match(morsels, 5)
    :six_alike => is_match(morsels, 6)
    :run_of_three => is_run(morsels, 3)
    :run_of_four => is_run(morsels, 4)
    :run_of_five => is_run(morsels, 5)
    :run_of_six => is_run(morsels, 6)
    :ten => morsels.sum(morsel => morsel.face) == 10
    :twenty_one => morsels.sum(morsel => morsel.face) == 21
  }

  match self {
    :pair => are_alike(morsels, 2)
    :three_alike => are_alike(morsels, 3)
    :four_alike => are_alike(morsels, 4)
    :five_alike => are_alike(morsels, 5)
    :six_alike => are_alike(morsels, 6)
    :run_of_three => are_a_run(morsels, 3)
    :run_of_four => are_a_run(morsels, 4)
    :run_of_five => are_a_run(morsels, 5)
    :run_of_six => are_a_run(morsels, 6)
    :ten => total(morsels) == 10
    :twenty_one => total(morsels) == 21
  }
}

fn are_alike(morsels: [Morsel], count: Int) -> Bool {
  morsels.size == count and morsels.all(morsel => morsel.face == morsels[0].face)
}

fn are_a_run(morsels: [Morsel], length: Face) -> Bool {
  claim result == is_run(morsels, length)

  if morsels.size != length { return false }
  faces = morsels.map(morsel => morsel.face).sorted()
  prove every lowest in 1..=6 {
    every i in 0..length {
      if has_run_from(morsels, lowest) { faces[i] == lowest + i }
    }
  } by {
    if has_run_from(morsels, lowest) {
      keeps_pace_with_run(faces, lowest, i)
      keeps_pace_with_run(faces, lowest, length - 1 - i)
    }
  }

  for i in 1..faces.size {
    if faces[i] != faces[i - 1] + 1 { return false }
  }

  prove every face in faces[0]..faces[0] + length {
    faces[face - faces[0]] == face and any morsel in morsels { morsel.face == face }
  }

  true
}

// Sorted numbers that include a whole run can't get ahead of it, counting in from either end.
proof fn keeps_pace_with_run(faces: [Face], lowest: Int, steps: Int) {
  require 0 <= steps < faces.size
  require every later in 0..faces.size {
    every earlier in 0..later { faces[earlier] <= faces[later] }
  }

  require every face in lowest..lowest + faces.size {
    any found in faces { found == face }
  }

  spec from_end = faces.size - 1 - steps
  claim faces[steps] <= lowest + steps and faces[from_end] >= lowest + from_end

  if steps > 0 { keeps_pace_with_run(faces, lowest, steps - 1) }
}

pub fn total(morsels: [Morsel]) -> Int { morsels.sum(morsel => morsel.face) }

// The points for each star in a combination. A guest pays double for their favorite family.
pub fn Kind.rate(self, favorite: Family) -> Int {
  if @family == favorite { 2 * @multiplier } else { @multiplier }
}

pub fn Kind.points(self, morsels: [Morsel], favorite: Family) -> Int {
  spec listed_price = @multiplier * morsels.sum(morsel => morsel.stars)
  claim result == if @family == favorite { 2 * listed_price } else { listed_price }

  morsels.sum(morsel => morsel.stars) * @rate(favorite)
}
