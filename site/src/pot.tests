import random
import ./combinations { Face }
import ./vector { xy }

fn surfaced(face: Face, position: Vector) -> Floater {
  var dumpling = Dumpling([face, 1, 1])
  while not dumpling.is_up() { dumpling.cook(50, :boil) }
  Floater { id: face, dumpling, position }
}

// A pot's ids are all below the number of dumplings that it has been given.
fn pot_of(take floaters: List<Floater>) -> Pot {
  added = 1 + (floaters.map(floater => floater.id).max() else 0)
  Pot { floaters, added }
}

fn faces(morsels: [Morsel]) -> List<Int> { morsels.map(morsel => morsel.face) }

test "the ladle takes all that's afloat inside its rim, and nothing that's under or outside" {
  sunken = Floater { id: 4, dumpling: Dumpling([4, 4, 4]), position: xy(100.0, 0.0) }
  var pot = pot_of([
    surfaced(1, xy(20.0, 0.0)),
    surfaced(2, xy(100.0, 81.0)),
    surfaced(3, xy(150.0, -50.0)),
    sunken,
  ])

  pot.highlight(xy(100.0, 0.0))
  expect faces(pot.scoop()) == [1, 3]
  expect pot.floaters.map(floater => floater.id) == [2, 4]
  expect pot.scoop() == []
}

test "what's taken is what was highlighted, even if things have moved since" {
  var pot = pot_of([surfaced(1, xy(0.0, 0.0)), surfaced(2, xy(200.0, 0.0))])
  pot.highlight(xy(0.0, 0.0))
  pot.floaters[0].position = xy(200.0, 0.0)
  pot.floaters[1].position = xy(0.0, 0.0)
  expect faces(pot.scoop()) == [1]
}

test "the highlight leaves with the ladle" {
  var pot = pot_of([surfaced(1, xy(0.0, 0.0)), surfaced(2, xy(200.0, 0.0))])
  pot.highlight(xy(0.0, 0.0))
  pot.highlight(xy(200.0, 0.0))
  expect faces(pot.highlighted()) == [2]
  pot.highlight(none)
  expect pot.scoop() == []
}

test "a dumpling loses its highlight as it sinks" {
  var pot = pot_of([surfaced(1, xy(0.0, 0.0))])
  pot.highlight(xy(0.0, 0.0))
  while pot.floaters[0].dumpling.is_up() {
    expect faces(pot.highlighted()) == [1]
    _ = pot.cook(50, :boil)
  }

  expect pot.scoop() == []
}

test "dumplings stay in a crowded pot, and a split one is never covered by another" {
  var rng = random.new(each(0..4)), pot = Pot(), burst = 0
  heat = each(Heat.simmer, Heat.furious)
  for _ in 0..22 { pot.add(Dumpling.rolled(edit rng)) }
  while not pot.floaters.is_empty() {
    burst += pot.cook(50, heat).size
    pot.drift(50)
    for floater in pot.floaters {
      expect floater.position.length() + currents.dumpling_radius <= currents.pot_radius
      if floater.dumpling.stage != :split { continue }
      others = pot.floaters.filter(other => other.id != floater.id and other.dumpling.is_up())
      expect others.all(
        other => other.position.distance_to(floater.position) > currents.dumpling_radius
      )
    }
  }

  expect burst == 22
}
