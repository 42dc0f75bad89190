// Where the ladle is pointed, measured from the middle of the pot. hand.stet says who may point it.
import ./currents { pot_radius }
import ./game
import ./vector { Vector }

// The ladle can be held this far beyond the broth, so that it isn't dropped when a player
// overshoots a dumpling at the edge.
const overshoot = 60.0

var pointing_at: Vector? = none

// The pointer that last moved it.
var last_pointer: Int? = none

// Where the ladle is held over the pot, or none if it's at rest.
pub live point = if game.phase == :playing and game.meal.ladle.is_empty() {
  over_pot(@pointing_at)
} else {
  none
}

pub fn is_over_pot(at: Vector) -> Bool { at.length() <= pot_radius + overshoot }

fn over_pot(at: Vector?) -> Vector? {
  if is_over_pot(try at) { at } else { none }
}

pub fn follow(pointer: Int, at: Vector) {
  @pointing_at = at
  @last_pointer = pointer
}

// Puts the ladle down, unless another pointer has moved it since this one did.
pub fn withdraw(pointer: Int) {
  if @last_pointer == pointer { @pointing_at = none }
}

// The keys have no place of their own, so they start from the middle unless it's over the pot.
fn start_for_keys() -> Vector { over_pot(@pointing_at) else Vector {} }

pub fn bring_over_pot() { @pointing_at = start_for_keys() }

pub fn nudge(movement: Vector) {
  @pointing_at = (start_for_keys() + movement).at_most(pot_radius)
}
