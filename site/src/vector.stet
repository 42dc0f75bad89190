// A point or a movement in the plane, with y pointing down.
pub data Vector { x: F64 = 0.0, y: F64 = 0.0 }
pub Vector is vector

pub fn xy(x: F64, y: F64) -> Vector { Vector { x, y } }

pub fn polar(length: F64, angle: F64) -> Vector { xy(angle.cos(), angle.sin()) * length }

pub fn Vector.length(self) -> F64 { (@x * @x + @y * @y).sqrt() }

pub fn Vector.distance_to(self, other: Vector) -> F64 { (other - self).length() }

pub fn Vector.at_most(self, length: F64) -> Vector {
  if @length() > length { self * (length / @length()) } else { self }
}

pub fn Vector.toward(self, other: Vector, share: F64) -> Vector { self + (other - self) * share }
