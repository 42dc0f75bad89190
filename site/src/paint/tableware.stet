// Placemats, and bowls with their dumplings.
import browser
import math { tau }
import ../bowls { Guest }
import ../combinations { Morsel }
import ../division { bowl_size }
import ../layout { Layout }
import ../vector { Vector, polar, xy }
import ./brush { Pen, disc, origin, place, ring }
import ./dumplings

table glaze(guest: Guest) -> Str {
  :panda => "#2f5fa8"
  :fox   => "#b93a2b"
  :frog  => "#2d7d5c"
}

pub fn paint_placemat(pen: Pen, layout: Layout, guest: Guest) {
  corner = layout.seat(guest)
  pen.save()
  pen.begin_path()
  pen.round_rect(corner.x, corner.y, layout.seat_width, layout.seat_height, 18)
  brush.fill(pen, "#ead6a8")
  pen.clip()
  for slat in 1..80 {
    top = corner + xy(10.0 * F64(slat), 0.0)
    brush.line(pen, top, top + xy(0.0, layout.seat_height), "#a9853f22", 1.5)
  }

  pen.restore()
}

// Where a dumpling sits, measured from the middle of its bowl.
pub fn spot(number: Int) -> Vector { polar(60.0, (F64(number) - 2.0) * tau / F64(bowl_size)) }

pub fn paint_bowl(pen: Pen, guest: Guest) {
  disc(pen, xy(2.0, 5.0), 105.0, "#4a2f0d44")
  disc(pen, origin, 105.0, glaze(guest))
  for i in 0..24 {
    disc(pen, polar(100.0, F64(i) * tau / 24.0), 1.8, "#ffffffcc")
  }

  disc(pen, origin, 95.0, "#00000038")
  disc(pen, xy(2.0, 3.0), 90.0, "#ffffff14")
  for number in 0..bowl_size { ring(pen, spot(number), 20.0, "#ffffff38", 2.0) }
}

pub fn paint_contents(pen: Pen, morsels: [Morsel]) {
  for number, morsel in morsels {
    place(pen, spot(number), scale: 0.78, () => dumplings.paint_morsel(pen, morsel))
  }
}

// Chalks the numbers that would land in the empty spots, which shows how many would fit.
pub fn paint_prospects(pen: Pen, morsels: [Morsel], first_empty: Int) {
  for i, morsel in morsels {
    if first_empty + i >= bowl_size { break }
    place(pen, spot(first_empty + i), scale: 0.7, () => {
      pen.fill_style = "#9dffe7"
      pen.fill_text("{morsel.face}", 0, 13)
    })
  }
}
