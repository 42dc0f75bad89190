// What counts as a combination, and what one is worth.

pub type Face = Int where 1 <= it <= 6

// A dumpling gains a star each time that it surfaces.
pub type Stars = Int where 1 <= it <= 5

// A dumpling that has left the pot, so that its number and its stars no longer change.
pub data Morsel { face: Face, stars: Stars }

pub type Family = matches | runs | totals

pub table Kind | label: Str     | family: Family | multiplier: Int {
  pair         | "Pair"         | :matches       | 2
  three_alike  | "Three alike"  | :matches       | 4
  four_alike   | "Four alike"   | :matches       | 6
  five_alike   | "Five alike"   | :matches       | 8
  six_alike    | "Six alike"    | :matches       | 10
  run_of_three | "Run of three" | :runs          | 3
  run_of_four  | "Run of four"  | :runs          | 4
  run_of_five  | "Run of five"  | :runs          | 5
  run_of_six   | "Run of six"   | :runs          | 8
  ten          | "Total of 10"  | :totals        | 2
  twenty_one   | "Total of 21"  | :totals        | 4
}

// Whether all of these dumplings together, in any order, make this combination.
pub fn Kind.is_made_by(self, morsels: [Morsel]) -> Bool {
  match self {
    :pair => are_alike(morsels, 2)
    :three_alike => are_alike(morsels, 3)
    :four_alike => are_alike(morsels, 4)
    :five_alike => are_alike(morsels, 5)
    :six_alike => are_alike(morsels, 6)
    :run_of_three => are_a_run(morsels, 3)
    :run_of_four => are_a_run(morsels, 4)
    :run_of_five => are_a_run(morsels, 5)
    :run_of_six => are_a_run(morsels, 6)
    :ten => total(morsels) == 10
    :twenty_one => total(morsels) == 21
  }
}

fn are_alike(morsels: [Morsel], count: Int) -> Bool {
  morsels.size == count and morsels.all(morsel => morsel.face == morsels[0].face)
}

fn are_a_run(morsels: [Morsel], length: Face) -> Bool {
  if morsels.size != length { return false }
  faces = morsels.map(morsel => morsel.face).sorted()
  for i in 1..faces.size {
    if faces[i] != faces[i - 1] + 1 { return false }
  }

  true
}

pub fn total(morsels: [Morsel]) -> Int { morsels.sum(morsel => morsel.face) }

// The points for each star in a combination. A guest pays double for their favorite family.
pub fn Kind.rate(self, favorite: Family) -> Int {
  if @family == favorite { 2 * @multiplier } else { @multiplier }
}

pub fn Kind.points(self, morsels: [Morsel], favorite: Family) -> Int {
  morsels.sum(morsel => morsel.stars) * @rate(favorite)
}
