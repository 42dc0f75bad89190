// The pictures for effects. Each is drawn around the origin, at a progress from 0 to 1.
import browser
import math { tau }
import ../bowls { Serving }
import ../currents { pot_radius }
import ../division { Places, bowl_size }
import ../orders { burst_cost }
import ../vector { Vector, polar, xy }
import ./brush { Pen, disc, origin, oval, place, ring, scatter }
import ./dumplings
import ./tableware { spot }

// Goes from 0 to 1 between two points of progress, quickly at first.
fn eased(progress: F64, from: F64, to: F64) -> F64 {
  left = 1.0 - ((progress - from) / (to - from)).clamp(0.0, 1.0)
  1.0 - left * left * left
}

pub fn paint_splash(pen: Pen, progress: F64) {
  spread = eased(progress, 0.0, 1.0)
  place(pen, origin, opacity: 1.0 - progress, () => {
    ring(pen, origin, 30.0 + 50.0 * spread, "#ffe3b0aa", 5.0)
    for i in 0..14 {
      reach = 40.0 + (30.0 + 50.0 * scatter(i, 1.0)) * spread
      disc(pen, polar(reach, F64(i) * tau / 14.0), 2.5 + 4.0 * scatter(i, 2.0), "#ffd48a")
    }
  })
}

// Arms of foam wind out from the middle of the pot. They turn with the scene's clock, so that one
// stir runs into the next, and reduced motion stills them.
pub fn paint_swirl(pen: Pen, progress: F64, time: F64) {
  place(pen, origin, turn: 5.0 * time, opacity: 1.5 * (1.0 - progress), () => {
    brush.shaded_disc(pen, 150.0, "#3d1606aa", "#3d160600")
    for arm in 0..5 {
      place(pen, origin, turn: F64(arm) * tau / 5.0, () => paint_foam(pen))
    }
  })
}

fn paint_foam(pen: Pen) {
  leading = List.filled_by(41, i => foam_edge(F64(i) / 40.0, 1.0))
  trailing = List.filled_by(41, i => foam_edge(F64(40 - i) / 40.0, -1.0))
  brush.polygon(pen, leading + trailing, "#ffe3b088")
}

// One side of an arm, which tapers at both ends, this share of the way along it.
fn foam_edge(along: F64, side: F64) -> Vector {
  half_width = 50.0 * along * (1.0 - along)
  polar(12.0 + (pot_radius - 20.0) * along + side * half_width, -4.0 * along)
}

// The filling flies out at once, and the torn skin floats for a while.
pub fn paint_burst(pen: Pen, progress: F64) {
  blast = eased(progress, 0.0, 0.22)
  ring(pen, origin, 30.0 + 60.0 * blast, "rgb(255 240 220 / {1.0 - blast})", 10.0)
  place(pen, origin, opacity: 1.2 * (1.0 - progress), () => {
    for i in 0..16 {
      at = polar((20.0 + 60.0 * scatter(i, 3.0)) * blast, F64(i) * tau / 16.0)
      oval(pen, at, xy(5.5, 3.5), if i % 3 == 0 { "#9ed45c" } else { "#e8625a" }, turn: F64(i))
    }

    for i in 0..4 {
      angle = F64(i) * tau / 4.0 + 0.5
      place(pen, polar(12.0 + 22.0 * blast, angle), turn: angle + progress, () => paint_scrap(pen))
    }
  })
}

// This fits in the gap that the dumpling has left, since those that are up are painted over it.
pub fn paint_penalty(pen: Pen, progress: F64) {
  place(pen, origin, opacity: 4.0 * (1.0 - progress), () => {
    disc(pen, origin, 44.0, "#8f0d18")
    brush.stroke(pen, "#fff3dc", 3.0)
    pen.fill_style = "#fff"
    pen.fill_text("−{burst_cost}", 0, 6, 70)
    place(pen, xy(0.0, 26.0), scale: 0.55, () => pen.fill_text("bonus", 0, 0, 110))
  })
}

fn paint_scrap(pen: Pen) {
  pen.begin_path()
  pen.arc(-4, 0, 17, -1.4, 1.4)
  for i in 0..5 {
    pen.line_to(if i % 2 == 0 { -7 } else { 1 }, 12 - 6 * i)
  }

  brush.fill(pen, "#f7e2b5")
}

// The dumplings of each combination are joined up, and then all six fly to the guest's mouth.
pub fn paint_feast(pen: Pen, serving: Serving, mouth: Vector, progress: F64) {
  place(pen, origin, opacity: 1.0 - eased(progress, 0.5, 0.65), () => {
    tableware.paint_bowl(pen, serving.guest)
    for i, combination in serving.combinations {
      paint_ribbon(pen, combination.places, ribbon_colors[i])
    }
  })

  for number, morsel in serving.morsels {
    takeoff = 0.45 + 0.04 * F64(number)
    flown = eased(progress, takeoff, takeoff + 0.2)
    at = spot(number).toward(mouth, flown)
    if flown >= 1.0 { continue }

    // One that scored nothing is drawn small.
    is_used = serving.combinations.any(it => division.includes(it.places, number))
    size = if is_used { 0.78 } else { 0.52 }
    place(pen, at, scale: size * (1.0 - 0.75 * flown), () => dumplings.paint_morsel(pen, morsel))
  }
}

// A bowl has room for three combinations. The receipt's lines have the same colors, in seats.css.
const ribbon_colors = ["#ff9ecb", "#7fd8ff", "#c3f25f"]

// The ribbon bends through the middle, so that it never passes behind a dumpling that isn't on it.
fn paint_ribbon(pen: Pen, places: Places, color: Str) {
  numbers = List.filled_by(bowl_size, number => number)
  spots = numbers.filter(number => division.includes(places, number)).map(spot)
  for at in spots { disc(pen, at, 32.0, color) }
  for i in 1..spots.size {
    pen.begin_path()
    pen.move_to(spots[i - 1].x, spots[i - 1].y)
    pen.quadratic_curve_to(0, 0, spots[i].x, spots[i].y)
    brush.stroke(pen, color, 6.0)
  }
}
