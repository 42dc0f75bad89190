// Things that have just happened, and are still being animated. They don't affect the game.
import ./bowls { Guest, Serving }
import ./vector { Vector }

pub type Happening = splash(Vector) | burst(Vector) | pour(Guest) | feast(Serving)

pub data Effect { happening: Happening, seconds: F64 = 0.0 }

table duration(happening: Happening) -> F64 {
  :splash(_) => 0.6
  :burst(_)  => 3.0
  :pour(_)   => 0.4
  :feast(_)  => 2.4
}

// This goes from 0 to 1.
pub fn Effect.progress(self) -> F64 { @seconds / duration(@happening) }

pub fn Effect.is_feast_for(self, guest: Guest) -> Bool {
  @happening is :feast(serving) and serving.guest == guest
}

pub fn age(edit effects: List<Effect>, seconds: F64) {
  for edit effect in effects { effect.seconds += seconds }
  effects.retain(effect => effect.progress() < 1.0)
}
