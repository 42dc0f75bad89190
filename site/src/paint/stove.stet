// The pot and its broth, drawn around the origin. None of this affects the game.
import browser
import math { pi, tau }
import ../currents { pot_radius, swirl_speed }
import ../vector { polar, xy }
import ./brush { Pen, arc, disc, fraction, origin, oval, place, ring, scatter, shaded_disc }

pub fn paint_pot(pen: Pen) {
  shaded_disc(pen, pot_radius + 44.0, "#ff8a2bee", "#ff5a1b00", from: 0.92)
  for turn in [-pi / 4.0, 3.0 * pi / 4.0] {
    place(pen, origin, () => paint_handle(pen), turn: turn)
  }

  paint_rim(pen)
  shaded_disc(pen, pot_radius, "#b9661f", "#642a10", from: 0.25)
  ring(pen, origin, pot_radius - 4.0, "#f3b66638", 8.0)
}

pub fn paint_boiling(pen: Pen, time: F64) {
  paint_swirls(pen, time)
  for i in 0..54 { paint_garnish(pen, i, time) }
  for i in 0..34 { paint_bubble(pen, i, time) }
  for i in 0..3 { paint_steam(pen, i, time) }
}

fn paint_handle(pen: Pen) {
  middle = xy(pot_radius + 18.0, 0.0)
  arc(pen, middle, 56.0, (-1.6, 1.6), "#17171c", 20.0)
  arc(pen, middle, 56.0, (-0.7, 0.7), "#a9703f", 23.0)
  arc(pen, middle, 60.0, (-0.6, 0.6), "#cf9a63", 5.0)
}

fn paint_rim(pen: Pen) {
  ring(pen, origin, pot_radius + 11.0, "#1d1c22", 28.0)
  ring(pen, origin, pot_radius + 17.0, "#45434f", 11.0)
  arc(pen, origin, pot_radius + 18.0, (3.4, 4.5), "#908ea0", 3.5)
  arc(pen, origin, pot_radius + 18.0, (0.5, 1.1), "#6a6878", 3.5)
}

fn paint_swirls(pen: Pen, time: F64) {
  for i in 0..12 {
    start = tau * scatter(i, 2.0) + time * swirl_speed * (1.5 + scatter(i, 3.0))
    arc(pen, origin, 45.0 + 21.0 * F64(i), (start, start + 1.1), "#ffd48a14", 7.0)
  }
}

// Scallion rings, chili flakes and drops of oil.
fn paint_garnish(pen: Pen, index: Int, time: F64) {
  angle = tau * scatter(index, 4.0) + time * swirl_speed * (1.0 + scatter(index, 5.0))
  at = polar((pot_radius - 18.0) * scatter(index, 6.0).sqrt(), angle)
  match index % 4 {
    0 => ring(pen, at, 5.0, "#8fb84acc", 3.0)
    1 => oval(pen, at, xy(5.0, 2.2), "#c22d16", turn: angle * 3.0)
    else => disc(pen, at, 3.0 + 8.0 * scatter(index, 7.0), "#ffbe4526")
  }
}

fn paint_bubble(pen: Pen, index: Int, time: F64) {
  cycles = time * (0.6 + 0.5 * scatter(index, 8.0)) + scatter(index, 9.0)
  age = fraction(cycles)
  distance = (pot_radius - 22.0) * scatter(index, cycles.floor()).sqrt()
  at = polar(distance, tau * scatter(index, cycles.floor() + 0.5))
  place(pen, at, scale: 0.3 + age, opacity: (1.0 - age) * 3.0, () => {
    disc(pen, origin, 10.0, "#ffdfa322")
    ring(pen, origin, 10.0, "#ffe3b066", 1.5)
    disc(pen, xy(-3.5, -3.5), 2.0, "#fff6e099")
  })
}

fn paint_steam(pen: Pen, index: Int, time: F64) {
  age = fraction(time * 0.11 + F64(index) / 3.0)
  at = xy(320.0 * scatter(index, 10.0) - 160.0 + 30.0 * (age * 5.0).sin(), 150.0 - 300.0 * age)
  place(pen, at, scale: 0.7 + 0.6 * age, opacity: (age * pi).sin(), () => {
    shaded_disc(pen, 130.0, "#fff4e028", "#fff4e000")
  })
}
