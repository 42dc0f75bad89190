import ./combinations { plain }

pub fn series(seed: Int, guest: Guest, count: Int) -> List<Faces> {
  var order = first_order(seed, guest), placed = List<Faces>()
  for _ in 0..count {
    placed.push(order.faces)
    order = order.next(seed, guest)
  }

  placed
}

// The first pot in which the guest's orders begin with these.
pub fn pot_with(guest: Guest, wanted: [Faces]) -> Int {
  var seed = 0
  while series(seed, guest, wanted.size) != wanted { seed += 1 }
  seed
}

// Every set of three numbers that the guest may order, by README.md's rule and not by the menu.
fn allowed(guest: Guest) -> List<Faces> {
  var found = List<Faces>()
  for low in 1..=6 {
    for middle in low..=6 {
      for high in middle..=6 {
        is_allowed = match guest {
          :panda => low == high
          :fox => (middle, high) == (low + 1, low + 2)
          :frog => low + middle + high == 10
        }

        if is_allowed { found.push([low, middle, high]) }
      }
    }
  }

  found
}

test "a guest orders all that suits them and nothing else, and never the same twice running" (
  seed: Int,
  guest: Guest,
) {
  placed = series(seed, guest, 200)
  expect placed.all(faces => allowed(guest).has(faces))
  expect allowed(guest).all(faces => placed.has(faces))
  for i in 1..placed.size { expect placed[i] != placed[i - 1] }
}

test "the first orders vary from pot to pot, and one guest's doesn't give away another's" {
  openings = Set.of(List.filled_by(2000, seed => Guest.all.map(it => first_order(seed, it).faces)))
  expect openings.size == 6 * 4 * 6
}

fn matches(faces: Faces, bowl: [Face]) -> List<Bool> {
  List.filled_by(3, place => Order { number: 0, faces }.has_match(place, plain(bowl)))
}

test matches {
  [6, 6, 6], [6, 6, 3, 5, 2] => [true, true, false]
  [2, 4, 4], [4, 1, 1]       => [false, true, false]
  [2, 3, 4], [4, 4, 4, 2]    => [true, false, true]
  [2, 2, 6], [6, 2, 2, 2]    => [true, true, true]
  [1, 3, 6], []              => [false, false, false]
}

test "a bowl fills an order if a dumpling can be taken out of it for each number" (
  bowl: [Morsel; 6],
  guest: Guest,
) {
  for faces in allowed(guest) {
    var left = bowl.map(morsel => morsel.face)
    for face in faces {
      if left.find(face) is some(place) { _ = left.remove(place) }
    }

    expect Order { number: 0, faces }.is_filled_by(bowl) == (left.size == 3)
  }
}

test is_lowered_by_burst {
  30, 0   => false
  40, 0   => true
  40, 1   => false
  150, 11 => true
  150, 12 => false
  60, 5   => false
}
