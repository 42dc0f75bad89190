// Where things are on the stage, in units that the canvas scales to fit the window.
import math { pi }
import ./bowls { Guest }
import ./vector { Vector, xy }

pub table Layout | width: F64 | height: F64 | seat_width: F64 | seat_height: F64 | head_scale: F64 {
  landscape      | 1280.0     | 720.0       | 400.0           | 228.0            | 0.72
  panorama       | 1920.0     | 720.0       | 800.0           | 228.0            | 1.0
  portrait       | 720.0      | 1292.0      | 230.0           | 430.0            | 0.72
}

// A square window is a portrait. A panorama is for a phone on its side, where words need all the
// width that the pot leaves.
pub fn Layout.for_window(width: Int, height: Int) -> Layout {
  if height < 520 and 4 * width >= 7 * height { return :panorama }
  if width > height { :landscape } else { :portrait }
}

pub table Layout.pot(self) -> Vector {
  :landscape or :panorama => xy(350.0, 360.0)
  :portrait               => xy(360.0, 344.0)
}

// The top left corner of a guest's placemat.
pub table Layout.seat(self, guest: Guest) -> Vector {
  :landscape | _ => xy(868.0, 8.0 + 238.0 * F64(Int(guest)))
  :panorama  | _ => xy(1108.0, 8.0 + 238.0 * F64(Int(guest)))
  :portrait  | _ => xy(7.0 + 238.0 * F64(Int(guest)), 860.0)
}

pub fn Layout.guest_at(self, point: Vector) -> Guest? {
  Guest.all.first_where(guest => {
    inside = point - @seat(guest)
    0.0 <= inside.x <= @seat_width and 0.0 <= inside.y <= @seat_height
  })
}

pub fn Layout.bowl(self, guest: Guest) -> Vector { @seat(guest) + xy(115.0, 114.0) }

pub table Layout.head(self, guest: Guest) -> Vector {
  :landscape | _ => @seat(guest) + xy(310.0, 43.0)
  :panorama  | _ => @seat(guest) + xy(329.0, 76.0)
  :portrait  | _ => @seat(guest) + xy(46.0, 256.0)
}

// The ladle waits between the pot and a bowl, where its load hides nothing.
pub table Layout.ladle_rest(self, guest: Guest) -> Vector {
  :landscape or :panorama | _ => xy(@seat(guest).x - 90.0, @bowl(guest).y)
  :portrait               | _ => xy(@bowl(guest).x, 770.0)
}

// The handle lies along that gap, and swings aside where it would run off the stage.
pub fn Layout.handle_angle(self, ladle: Vector, length: F64) -> F64 {
  room = (xy(@width, @height) - ladle - xy(12.0, 12.0)) / length
  match self {
    :landscape | :panorama => pi - room.y.clamp(0.0, 0.98).asin()
    :portrait => -room.x.clamp(0.0, 0.98).acos()
  }
}
