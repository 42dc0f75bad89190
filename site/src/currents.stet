// How the broth moves things. Positions are measured from the middle of the pot.
import math { tau }
import ./vector { Vector, polar, xy }

pub const pot_radius = 300.0
pub const dumpling_radius = 36.0

// Dumplings gather in these eddies, which is what makes clusters.
const eddy_count = 5

// In radians a second.
pub const swirl_speed = 0.13

pub data Drifter { position: Vector, is_up: Bool, eddy: Int }

// One eddy stays near the middle, and the rest circle it.
pub fn eddy_position(eddy: Int, time: F64) -> Vector {
  number = eddy.floor_mod(eddy_count)
  if number == 0 { return polar(20.0, time * 0.5) }
  angle = F64(number) * tau / F64(eddy_count - 1)
  polar(195.0 + 15.0 * (time * 0.6 + angle).sin(), angle + time * swirl_speed)
}

// Where a drifter will be after this many seconds. It may be among `all` itself.
pub fn drifted(drifter: Drifter, all: [Drifter], time: F64, seconds: F64) -> Vector {
  here = drifter.position
  to_eddy = eddy_position(drifter.eddy, time) - here

  // The surface is slow enough to aim at, and the real mixing goes on below it.
  pull = if drifter.is_up { (to_eddy * 0.4).at_most(22.0) } else { (to_eddy * 4.0).at_most(420.0) }
  swirl = xy(-here.y, here.x) * swirl_speed
  velocity = pull + swirl + jostle(drifter, all)
  (here + velocity * seconds).at_most(pot_radius - dumpling_radius - 6.0)
}

// One that's under gives way to those above it, so that it comes up in a gap.
fn jostle(drifter: Drifter, all: [Drifter]) -> Vector {
  var push = Vector {}
  for other in all {
    if drifter.is_up and not other.is_up { continue }
    away = drifter.position - other.position
    distance = away.length()
    overlap = 2.0 * dumpling_radius + 6.0 - distance
    if overlap > 0.0 and distance > 0.0 { push += away * (8.0 * overlap / distance) }
  }

  push
}
