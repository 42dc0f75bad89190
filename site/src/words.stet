// How the page puts dumplings into words.
import ./combinations { Morsel }

// As in "2, 2, 5".
pub fn numbers(morsels: [Morsel]) -> Text {
  morsels.sorted_by(morsel => morsel.face).map(morsel => "{morsel.face}").join(", ")
}
