// The dumplings in the pot. One can leave in only two ways: by bursting, or in the ladle.
import ./combinations { Morsel }
import ./currents { Drifter }
import ./dumpling { Dumpling, Heat, Step }
import ./vector { Vector, polar }

// A dumpling is beneath the ladle if its middle is inside the rim.
pub const ladle_radius = 80.0

pub data Floater { id: Int, dumpling: Dumpling, position: Vector, is_highlighted: Bool = false }

pub type Pot { pub readonly floaters: List<Floater> = [], added: Int = 0, seconds: F64 = 0.0 }
  claim every floater in @floaters { floater.dumpling.stage != :burst }
  // Claims follow a dumpling by its id, so one dumpling's warning can't stand in for another's.
  claim every later, floater in @floaters {
    floater.id < @added and every earlier in 0..later { @floaters[earlier].id != floater.id }
  }
  // Nobody is handed a dumpling whose number they couldn't see.
  claim every floater in @floaters {
    not floater.is_highlighted or floater.dumpling.stage != :under
  }

pub fn Pot.new() -> Pot { Pot {} }

pub fn Pot.add(edit self, take dumpling: Dumpling) {
  require dumpling.stage == :under

  // Each goes in at a golden angle from the last, which spreads them evenly.
  position = polar(90.0 + 50.0 * F64(@added % 4), 2.4 * F64(@added))
  @floaters.push(Floater { id: @added, dumpling, position })
  @added += 1
}

pub spec fn Floater.follows_one_of(self, earlier: [Floater], step: Step) -> Bool {
  any before in earlier {
    before.id == @id and @dumpling.follows(before.dumpling, step)
  }
}

// Cooks everything for one step, and takes out and returns whatever burst.
pub fn Pot.cook(edit self, step: Step, heat: Heat) -> List<Floater> {
  claim every burst in result {
    any before in old @floaters { before.id == burst.id and before.dumpling.has_warned(step) }
  }

  // Nothing else goes missing.
  claim every before in old @floaters {
    before.dumpling.has_warned(step) or any after in @floaters { after.id == before.id }
  }

  claim @floaters.size + result.size == old @floaters.size
  claim every after in @floaters { after.follows_one_of(old @floaters, step) }

  cooked = @floaters.map(floater => floater.cooked(step, heat))
  proof filters_add_up(cooked)
  @floaters = cooked.filter(floater => floater.dumpling.stage != :burst)
  cooked.filter(floater => floater.dumpling.stage == :burst)
}

fn Floater.cooked(take self, step: Step, heat: Heat) -> Floater {
  @dumpling.cook(step, heat)
  if not @dumpling.is_up() { @is_highlighted = false }
  self
}

// Every dumpling is stirred where it is, and keeps its mark if it's still up.
pub spec fn Pot.follows_stirring(self, before: Pot) -> Bool {
  @floaters.size == before.floaters.size and every i, earlier in before.floaters {
    dumpling = @floaters[i].dumpling
    is_highlighted = earlier.is_highlighted and dumpling.stage != :under
    dumpling.follows_stirring(earlier.dumpling)
      and identical(@floaters[i], Floater { ..earlier, dumpling, is_highlighted })
  }
}

pub fn Pot.stir(edit self) {
  claim @follows_stirring(old self)

  for edit floater in @floaters {
    floater.dumpling.stir()
    if not floater.dumpling.is_up() { floater.is_highlighted = false }
  }
}

pub fn Pot.drift(edit self, step: Step) {
  claim @floaters.size == old @floaters.size
  claim every i, before in old @floaters {
    identical(@floaters[i], Floater { ..before, position: @floaters[i].position })
  }

  seconds = F64(step) / 1000.0
  @seconds += seconds
  drifters = @floaters.map(floater => floater.drifter())
  for i, drifter in drifters {
    @floaters[i].position = currents.drifted(drifter, drifters, @seconds, seconds)
  }
}

// Each dive leads to another eddy, by a stride that differs between neighbors.
fn Floater.drifter(self) -> Drifter {
  eddy = @id + (@dumpling.stars - 1) * (1 + @id % 4)
  Drifter { position: @position, is_up: @dumpling.is_up(), eddy }
}

fn Floater.is_beneath(self, ladle: Vector?) -> Bool {
  ladle is some(middle) and @dumpling.is_up() and @position.distance_to(middle) <= ladle_radius
}

// The marks are on all the dumplings that are up and inside the rim, and on no others. This doesn't
// call is_beneath, so that it can catch a slip there.
pub spec fn Pot.is_marked_for(self, ladle: Vector?) -> Bool {
  every floater in @floaters {
    is_inside = ladle is some(middle) and floater.position.distance_to(middle) <= ladle_radius
    floater.is_highlighted == (is_inside and floater.dumpling.stage is :afloat | :split)
  }
}

pub fn Pot.highlight(edit self, ladle: Vector?) {
  claim @is_marked_for(ladle)
  claim @floaters.size == old @floaters.size
  claim every i, before in old @floaters {
    identical(@floaters[i], Floater { ..before, is_highlighted: @floaters[i].is_highlighted })
  }

  for edit floater in @floaters { floater.is_highlighted = floater.is_beneath(ladle) }
}

pub fn Pot.highlighted(self) -> List<Morsel> {
  @floaters.filter(floater => floater.is_highlighted).map(floater => floater.dumpling.morsel())
}

// This isn't told where the ladle is. It goes by the same marks as the picture does, so a pointer
// that has moved since the last frame can't change what's taken.
pub fn Pot.scoop(edit self) -> List<Morsel> {
  spec marked = (old @floaters).filter(floater => floater.is_highlighted)
  claim result == marked.map(floater => floater.dumpling.morsel())
  claim identical(@floaters, (old @floaters).filter(floater => not floater.is_highlighted))
  claim @floaters.size + result.size == old @floaters.size

  proof filters_add_up(@floaters)
  taken = @highlighted()
  @floaters.retain(floater => not floater.is_highlighted)
  taken
}

proof fn filters_add_up(all: [Floater]) {
  claim all.size
    == all.filter(floater => floater.is_highlighted).size
      + all.filter(floater => not floater.is_highlighted).size
  claim all.size
    == all.filter(floater => floater.dumpling.stage == :burst).size
      + all.filter(floater => floater.dumpling.stage != :burst).size

  if all.size > 0 { filters_add_up(all[..all.size - 1]) }
}
