// How the page puts dumplings into words.
import ./combinations { Family, Morsel }

// As in "2, 2, 5".
pub fn numbers(morsels: [Morsel]) -> Text {
  morsels.sorted_by(morsel => morsel.face).map(morsel => "{morsel.face}").join(", ")
}

pub table family_name(family: Family) -> Str {
  :matches => "Matches"
  :runs    => "Runs"
  :totals  => "Totals"
}
