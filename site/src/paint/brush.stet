// The simple shapes that every picture is made of.
import browser
import math { tau }
import ../vector { Vector, polar }

pub type Pen = CanvasRenderingContext2D

pub const origin = Vector {}

// Draws with the origin moved to `at`, and then puts the pen back as it was.
pub fn place(
  pen: Pen,
  at: Vector,
  draw: fn(),
  scale: F64 = 1.0,
  turn: F64 = 0.0,
  opacity: F64 = 1.0,
) {
  pen.save()
  pen.translate(at.x, at.y)
  pen.rotate(turn)
  pen.scale(scale, scale)
  pen.global_alpha = pen.global_alpha * opacity.clamp(0.0, 1.0)
  draw()
  pen.restore()
}

pub fn fill(pen: Pen, color: Str) {
  pen.fill_style = color
  pen.fill()
}

pub fn stroke(pen: Pen, color: Str, width: F64) {
  pen.stroke_style = color
  pen.line_width = width
  pen.stroke()
}

fn circle(pen: Pen, at: Vector, radius: F64) {
  pen.begin_path()
  pen.arc(at.x, at.y, radius, 0, tau)
}

pub fn disc(pen: Pen, at: Vector, radius: F64, color: Str) {
  circle(pen, at, radius)
  fill(pen, color)
}

// A disc at the origin that shades from one color to another, starting this share of the way out.
pub fn shaded_disc(pen: Pen, radius: F64, inner: Str, outer: Str, from: F64 = 0.0) {
  shade = pen.create_radial_gradient(0, 0, radius * from, 0, 0, radius)
  shade.add_color_stop(0, inner)
  shade.add_color_stop(1, outer)
  circle(pen, origin, radius)
  pen.fill_style = shade
  pen.fill()
}

pub fn ring(pen: Pen, at: Vector, radius: F64, color: Str, width: F64) {
  circle(pen, at, radius)
  stroke(pen, color, width)
}

// Part of a ring, between two angles.
pub fn arc(pen: Pen, at: Vector, radius: F64, angles: (F64, F64), color: Str, width: F64) {
  pen.begin_path()
  pen.arc(at.x, at.y, radius, angles.0, angles.1)
  stroke(pen, color, width)
}

pub fn oval(pen: Pen, at: Vector, radii: Vector, color: Str, turn: F64 = 0.0) {
  pen.begin_path()
  pen.ellipse(at.x, at.y, radii.x, radii.y, turn, 0, tau)
  fill(pen, color)
}

pub fn line(pen: Pen, from: Vector, to: Vector, color: Str, width: F64) {
  pen.begin_path()
  pen.move_to(from.x, from.y)
  pen.line_to(to.x, to.y)
  stroke(pen, color, width)
}

pub fn polygon(pen: Pen, corners: [Vector], color: Str) {
  pen.begin_path()
  for corner in corners { pen.line_to(corner.x, corner.y) }
  pen.close_path()
  fill(pen, color)
}

pub fn star(pen: Pen, at: Vector, radius: F64, color: Str) {
  corners = List.filled_by(10, i => {
    at + polar(if i % 2 == 0 { radius } else { radius * 0.5 }, (F64(i) - 2.5) * tau / 10.0)
  })

  polygon(pen, corners, color)
}

// A number from 0 to 1 that looks random, but is the same in every frame.
pub fn scatter(index: Int, salt: F64) -> F64 {
  fraction((F64(index) * 12.9898 + salt * 78.233).sin() * 43758.5453)
}

pub fn fraction(number: F64) -> F64 { number - number.floor() }
