// The three guests' faces, each drawn around the origin.
import browser
import math { pi, tau }
import ../bowls { Guest }
import ../vector { Vector, xy }
import ./brush { Pen, arc, disc, origin, oval, polygon }

pub type Mood = waiting | hungry | eating

const dark = "#26232b"
const sides = [-1.0, 1.0]

// `gaze` points toward whatever the guest is watching.
pub fn paint_guest(pen: Pen, guest: Guest, mood: Mood, gaze: Vector, time: F64) {
  match guest {
    :panda => paint_panda(pen)
    :fox => paint_fox(pen)
    :frog => paint_frog(pen)
  }

  is_blinking = brush.fraction(time / 4.3 + 0.37 * F64(Int(guest))) > 0.965
  for side in sides {
    at = xy(side * right_eye(guest).x, right_eye(guest).y)
    paint_eye(pen, at, gaze, mood == :eating or is_blinking)
  }

  paint_mouth(pen, mouth(guest), mood, time)
}

pub table mouth(guest: Guest) -> Vector {
  :frog => xy(0.0, 10.0)
  else  => xy(0.0, 24.0)
}

table right_eye(guest: Guest) -> Vector {
  :panda => xy(19.0, -3.0)
  :fox   => xy(19.0, -6.0)
  :frog  => xy(25.0, -29.0)
}

fn paint_panda(pen: Pen) {
  for side in sides { disc(pen, xy(35.0 * side, -32.0), 16.0, dark) }
  oval(pen, origin, xy(50.0, 42.0), "#fff")
  brush.stroke(pen, "#26232b44", 1.5)
  for side in sides {
    oval(pen, xy(20.0 * side, -1.0), xy(12.5, 16.0), dark, turn: -0.5 * side)
    oval(pen, xy(33.0 * side, 20.0), xy(7.0, 4.5), "#ff9d9d88")
  }

  oval(pen, xy(0.0, 13.0), xy(6.5, 4.5), dark)
}

fn paint_fox(pen: Pen) {
  for side in sides {
    polygon(pen, [xy(10.0 * side, -32.0), xy(44.0 * side, -54.0), xy(47.0 * side, -8.0)], "#e5702a")
    polygon(
      pen,
      [xy(22.0 * side, -31.0), xy(39.0 * side, -43.0), xy(41.0 * side, -18.0)],
      "#5d2c17",
    )
  }

  oval(pen, xy(0.0, 2.0), xy(50.0, 39.0), "#f08336")
  for side in sides {
    oval(pen, xy(21.0 * side, 21.0), xy(28.0, 16.5), "#fff8ee", turn: -0.45 * side)
  }

  oval(pen, xy(0.0, 30.0), xy(20.0, 12.0), "#fff8ee")
  oval(pen, xy(0.0, 14.0), xy(6.5, 5.0), dark)
}

fn paint_frog(pen: Pen) {
  for side in sides { disc(pen, xy(25.0 * side, -27.0), 18.0, "#6ab648") }
  oval(pen, xy(0.0, 6.0), xy(53.0, 36.0), "#6ab648")
  oval(pen, xy(0.0, 26.0), xy(34.0, 16.0), "#cdea9a")
  for side in sides {
    disc(pen, xy(25.0 * side, -29.0), 11.0, "#fff")
    oval(pen, xy(35.0 * side, 7.0), xy(8.0, 5.0), "#ff9d8a")
    disc(pen, xy(5.0 * side, -5.0), 1.6, dark)
  }
}

fn paint_eye(pen: Pen, at: Vector, gaze: Vector, is_shut: Bool) {
  disc(pen, at, 7.5, "#fff")
  if is_shut {
    arc(pen, at + xy(0.0, 2.0), 4.5, (pi, tau), dark, 2.5)
  } else {
    disc(pen, at + gaze.at_most(2.8), 4.4, dark)
  }
}

fn paint_mouth(pen: Pen, at: Vector, mood: Mood, time: F64) {
  match mood {
    :waiting => arc(pen, at - xy(0.0, 7.0), 11.0, (0.7, pi - 0.7), dark, 2.5)
    :hungry => {
      oval(pen, at + xy(0.0, 5.0), xy(10.0, 8.5), "#701a22")
      oval(pen, at + xy(0.0, 9.0), xy(6.0, 4.0), "#ff8791")
    }
    :eating => oval(pen, at + xy(0.0, 3.0), xy(9.0, 4.5 + 3.0 * (time * 16.0).sin()), "#701a22")
  }
}
