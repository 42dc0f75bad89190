// Things that have just happened, and are still being animated. They don't affect the game.
import ./bowls { Guest, Serving }
import ./vector { Vector }

pub type Happening = splash(Vector) | burst(Vector) | pour(Guest) | feast(Serving)

pub data Effect { happening: Happening, seconds: F64 = 0.0 }

table duration(happening: Happening) -> F64 {
  :splash(_) => 0.6
  :burst(_)  => 3.0
  :pour(_)   => 0.4
  :feast(_)  => 2.4
}

// This goes from 0 to 1.
pub fn Effect.progress(self) -> F64 { @seconds / duration(@happening) }

pub fn Effect.is_feast_for(self, guest: Guest) -> Bool {
  @happening is :feast(serving) and serving.guest == guest
}

pub type Effects { pub readonly showing: List<Effect> = [] }
  // A guest has one placemat, where a second bowl would hide the first.
  claim every guest: Guest { @showing.count(effect => effect.is_feast_for(guest)) <= 1 }

pub fn Effects.new() -> Effects { Effects {} }

pub fn Effects.add(edit self, take happening: Happening) { @showing.push(Effect { happening }) }

pub fn Effects.age(edit self, seconds: F64) {
  for edit effect in @showing { effect.seconds += seconds }
  @showing.retain(effect => effect.progress() < 1.0)
}
