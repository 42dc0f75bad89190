// Where things are on the stage, in units that the canvas scales to fit the window.
import ./vector { Vector, xy }

pub table Layout | width: F64 | height: F64 {
  landscape      | 1280.0     | 720.0
  portrait       | 720.0      | 1270.0
}

pub fn Layout.for_window(width: Int, height: Int) -> Layout {
  if width >= height { :landscape } else { :portrait }
}

pub table Layout.pot(self) -> Vector {
  :landscape => xy(355.0, 356.0)
  :portrait  => xy(360.0, 342.0)
}
