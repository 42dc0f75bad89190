// Dumplings, in the pot and out of it.
import browser
import math { pi, tau }
import ../combinations { Face, Morsel, Stars }
import ../dumpling { Heat, Stage }
import ../pot { Floater }
import ../vector { Vector, xy }
import ./brush { Pen, arc, disc, line, origin, oval, place, ring }

const outline = "#7a4a22"
const eye_color = "#35200f"

pub table ink(face: Face) -> Literal {
  1 => "#2b2b33"
  2 => "#1663c7"
  3 => "#14803c"
  4 => "#c25200"
  5 => "#7d35c4"
  6 => "#d0164f"
}

table skin(stars: Stars) -> Str {
  1 => "#f4f4f0"
  2 => "#fff3d6"
  3 => "#ffe7a6"
  4 => "#ffd772"
  5 => "#ffc83d"
}

fn plumpness(stars: Stars) -> F64 { 0.85 + 0.04 * F64(stars) }

pub fn paint_morsel(pen: Pen, morsel: Morsel, is_alarmed: Bool = false) {
  place(pen, origin, scale: plumpness(morsel.stars), () => {
    paint_crest(pen, skin(morsel.stars))
    paint_belly(pen, skin(morsel.stars))
    for side in [-1.0, 1.0] { paint_eye(pen, side, is_alarmed) }
    pen.fill_style = ink(morsel.face)
    pen.fill_text("{morsel.face}", 0, 17)
  })

  paint_stars(pen, morsel.stars)
}

fn pleat(index: Int) -> Vector {
  angle = pi * (1.04 + 0.92 * F64(index) / 6.0)
  xy(30.0 * angle.cos(), 2.0 + 27.0 * angle.sin())
}

fn paint_crest(pen: Pen, color: Str) {
  for i in [0, 6, 1, 5, 2, 4, 3] {
    disc(pen, pleat(i), 9.0, color)
    brush.stroke(pen, outline, 1.5)
  }
}

fn paint_belly(pen: Pen, color: Str) {
  pen.begin_path()
  pen.move_to(-36, 4)
  pen.bezier_curve_to(-38, 35, 38, 35, 36, 4)
  brush.stroke(pen, outline, 3.5)
  pen.bezier_curve_to(30, -33, -30, -33, -36, 4)
  brush.fill(pen, color)
  for i in [1, 2, 4, 5] {
    line(pen, pleat(i) * 1.05, pleat(i) * 0.82, "#7a4a2255", 1.5)
  }

  oval(pen, xy(0.0, 3.0), xy(19.0, 18.0), "#ffffff70")
}

fn paint_eye(pen: Pen, side: F64, is_alarmed: Bool) {
  at = xy(21.0 * side, 6.0)
  oval(pen, xy(25.0 * side, 13.0), xy(5.0, 3.0), "#ff7d6b70")
  if is_alarmed {
    disc(pen, at, 6.0, "#fff")
    brush.stroke(pen, eye_color, 1.3)
  }

  disc(pen, at, 2.7, eye_color)
}

fn tremble(time: F64) -> F64 { 0.08 * (time * 38.0).sin() }

pub fn paint_split_seam(pen: Pen, floater: Floater, time: F64) {
  upper = List.filled_by(9, i => seam_edge(i, 33.0))
  lower = List.filled_by(9, i => seam_edge(8 - i, 17.0))
  scale = plumpness(floater.dumpling.stars)
  place(pen, floater.position, scale: scale, turn: tremble(time), () => {
    brush.polygon(pen, upper + lower, "#e0202c")
    brush.stroke(pen, "#5c0a10", 1.8)
    for x in [-14.0, 13.0] { disc(pen, xy(x, -19.0), 2.0, "#9ed45c") }
  })
}

// One corner of a jagged arch of this height.
fn seam_edge(index: Int, height: F64) -> Vector {
  across = F64(index - 4) / 4.0
  xy(30.0 * across, -6.0 - (height - 6.0) * (1.0 - across * across) + 5.0 * F64(index % 2))
}

fn paint_stars(pen: Pen, stars: Stars) {
  reach = 5.5 * F64(stars - 1)
  line(pen, xy(-reach - 1.0, 29.0), xy(reach + 1.0, 29.0), "#43230f", 14.0)
  for i in 0..stars {
    brush.star(pen, xy(11.0 * F64(i) - reach, 29.3), 5.6, "#ffd84a")
  }
}

// A split one trembles, and the rest just rock.
pub fn paint_floater(pen: Pen, floater: Floater, heat: Heat, time: F64) {
  dumpling = floater.dumpling
  age = F64(dumpling.time_in_stage) / 1000.0
  rock = 0.09 * (time * 2.3 + F64(floater.id)).sin()
  place(pen, floater.position, () => match dumpling.stage {
    :under => paint_sunken(pen, age, rock)
    :afloat => {
      left = F64(heat.time_afloat) / 1000.0 - age
      paint_afloat(pen, dumpling.morsel(), age, left, rock)
    }
    :split => {
      paint_fuse(pen, F64(dumpling.fuse_left(heat)) / F64(heat.time_split))
      place(
        pen,
        origin,
        turn: tremble(time),
        () => paint_morsel(pen, dumpling.morsel(), is_alarmed: true),
      )
    }
    :burst => {}
  })
}

// It has no number, since it can't be scooped.
fn paint_sunken(pen: Pen, age: F64, rock: F64) {
  nearness = max(0.0, 1.0 - age / 0.3)
  place(
    pen,
    origin,
    scale: 0.66 + 0.14 * nearness,
    turn: 3.0 * rock,
    opacity: 0.17 + 0.4 * nearness,
    () => {
      pen.begin_path()
      pen.move_to(-38, 6)
      pen.bezier_curve_to(-38, 35, 38, 35, 38, 6)
      pen.bezier_curve_to(36, -44, -36, -44, -38, 6)
      brush.fill(pen, "#ffe6b8")
    },
  )
}

// It bobs up with a ripple, and settles lower just before it sinks.
fn paint_afloat(pen: Pen, morsel: Morsel, age: F64, left: F64, rock: F64) {
  if age < 0.8 {
    ring(pen, origin, 30.0 + 36.0 * age, "rgb(255 230 184 / {0.6 - 0.75 * age})", 3.0)
  }

  bob = 1.0 - 0.35 * (-7.0 * age).exp() * (14.0 * age).cos()
  sag = max(0.0, 1.0 - left / 0.6)
  place(pen, origin, scale: bob - 0.18 * sag, turn: rock, opacity: 1.0 - 0.35 * sag, () => {
    oval(pen, xy(0.0, 12.0), xy(40.0, 26.0), "#3d16064d")
    paint_morsel(pen, morsel)
  })
}

// A ring that burns down to the moment of the burst.
fn paint_fuse(pen: Pen, share_left: F64) {
  ring(pen, origin, 43.0, "#4a0508", 8.0)
  arc(pen, origin, 43.0, (-pi / 2.0, tau * share_left - pi / 2.0), "#ff5147", 5.0)
}

// A split dumpling's highlight is wider, to show outside its fuse.
pub fn paint_highlight(pen: Pen, at: Vector, stage: Stage) {
  radius = if stage == :split { 53.0 } else { 46.0 }
  disc(pen, at, radius + 5.0, "#5ff2d044")
  disc(pen, at, radius, "#5ff2d0")
}
