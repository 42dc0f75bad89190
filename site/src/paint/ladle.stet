// The ladle is a wire skimmer, so that what's beneath it can be seen.
import browser
import math { tau }
import ../combinations { Morsel }
import ../pot { ladle_radius }
import ../vector { polar }
import ./brush { Pen, disc, line, origin, place, ring }
import ./dumplings

pub const handle_length = 235.0

pub fn paint_mesh(pen: Pen, is_dipped: Bool) {
  disc(pen, origin, ladle_radius, if is_dipped { "#ffe9b855" } else { "#00000026" })
  for i in 1..5 {
    ring(pen, origin, ladle_radius * F64(i) / 5.0, "#f2cf7e70", 1.3)
  }

  for i in 0..12 {
    line(pen, origin, polar(ladle_radius, F64(i) * tau / 12.0), "#f2cf7e70", 1.3)
  }
}

pub fn paint_rim_and_handle(pen: Pen, angle: F64, is_dipped: Bool) {
  line(pen, polar(ladle_radius, angle), polar(160.0, angle), "#d9ab4c", 5.0)
  line(pen, polar(140.0, angle), polar(handle_length, angle), "#59391a", 14.0)
  line(pen, polar(140.0, angle), polar(handle_length, angle), "#dfbd7f", 11.0)
  for knot in [170.0, 210.0] {
    line(pen, polar(knot, angle - 0.025), polar(knot, angle + 0.025), "#8a6230", 2.5)
  }

  ring(pen, origin, ladle_radius, "#59391a", 6.5)
  ring(pen, origin, ladle_radius, if is_dipped { "#fff6dc" } else { "#f0c565" }, 4.0)
}

// The dumplings sit in a ring, and are drawn smaller if they'd crowd each other.
pub fn paint_load(pen: Pen, morsels: [Morsel]) {
  count = F64(morsels.size)
  spread = if morsels.size == 1 { 0.0 } else { min(28.0 + 4.5 * count, 56.0) }
  for i, morsel in morsels {
    at = polar(spread, (F64(i) / count - 0.25) * tau)
    place(
      pen,
      at,
      scale: (1.15 - 0.07 * count).clamp(0.55, 1.0),
      () => dumplings.paint_morsel(pen, morsel),
    )
  }
}
