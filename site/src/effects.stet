// Things that have just happened, and are still being animated. They change no dumpling or score,
// but the tally waits until they have all played out.
import ./bowls { Guest, Serving }
import ./vector { Vector }

// A full bowl, and which it is of those that its ladleful filled, counting from 1.
pub data Feast { serving: Serving, number: Int, out_of: Int }

// A penalty marks the place of a burst that lowered the bonus.
pub type Happening =
  | splash(Vector)
  | burst(Vector)
  | pour(Guest)
  | feast(Feast)
  | penalty(Vector)
  | bonus_change(Int)
  | swirl

pub data Effect { happening: Happening, seconds: F64 = 0.0 }

table duration(happening: Happening) -> F64 {
  :splash(_)       => 0.6
  :burst(_)        => 3.0
  :pour(_)         => 0.4
  :feast(_)        => 2.4
  :penalty(_)      => 2.0
  :bonus_change(_) => 2.0
  :swirl           => 1.0
}

// This goes from 0 to 1.
pub fn Effect.progress(self) -> F64 { @seconds / duration(@happening) }

fn Happening.is_feast_for(self, guest: Guest) -> Bool {
  self is :feast(feast) and feast.serving.guest == guest
}

pub fn Effect.is_feast_for(self, guest: Guest) -> Bool { @happening.is_feast_for(guest) }

pub type Effects { pub readonly showing: List<Effect> = [], waiting: List<Happening> = [] }
  // A guest has one placemat, where a second bowl would hide the first.
  claim every guest: Guest { @showing.count(effect => effect.is_feast_for(guest)) <= 1 }

pub fn Effects.new() -> Effects { Effects {} }

pub fn Effects.is_empty(self) -> Bool {
  claim if result {
    every guest: Guest { @left_to_eat(guest).is_empty() }
  }

  @showing.is_empty() and @waiting.is_empty()
}

// The bowl that the guest is eating, and then those that are waiting.
pub spec fn Effects.left_to_eat(self, guest: Guest) -> [Happening] {
  @showing.filter(it => it.is_feast_for(guest)).map(it => it.happening)
    + @waiting.filter(it => it.is_feast_for(guest))
}

// It doesn't show until begin_next comes to it.
pub fn Effects.add(edit self, take happening: Happening) {
  claim identical(@showing, old @showing)
  claim every guest: Guest {
    added = [happening].filter(it => it.is_feast_for(guest))
    identical(@left_to_eat(guest), old @left_to_eat(guest) + added)
  }

  @waiting.push(happening)
}

fn Effects.has_room_for(self, happening: Happening) -> Bool {
  :feast(feast) = happening else return true
  not @showing.any(effect => effect.is_feast_for(feast.serving.guest))
}

// Begins the oldest happening whose turn has come, and returns it.
pub fn Effects.begin_next(edit self) -> Happening? {
  // No bowl is lost, eaten twice, or eaten before one that filled earlier.
  claim every guest: Guest { identical(@left_to_eat(guest), old @left_to_eat(guest)) }

  // What it returns starts from the beginning, and nothing else changes on the screen.
  claim match result {
    some(happening) => identical(@showing, old @showing + [Effect { happening, seconds: 0.0 }])
    none => identical(self, old self)
  }

  // No guest is left idle with a bowl still to eat.
  claim if result is none {
    every guest: Guest {
      @left_to_eat(guest).is_empty() or any effect in @showing { effect.is_feast_for(guest) }
    }
  }

  happening = @waiting.remove(try @waiting.find_where(it => @has_room_for(it)))
  @showing.push(Effect { happening })
  happening
}

pub fn Effects.age(edit self, seconds: F64) {
  claim identical(@waiting, old @waiting)

  // Nothing is cut short.
  claim every before in old @showing {
    after = Effect { ..before, seconds: before.seconds + seconds }
    if after.progress() < 1.0 {
      any effect in @showing { identical(effect, after) }
    }
  }

  // Nothing starts over, or outstays its time.
  claim every after in @showing {
    after.progress() < 1.0 and any before in old @showing {
      identical(after, Effect { ..before, seconds: before.seconds + seconds })
    }
  }

  for edit effect in @showing { effect.seconds += seconds }
  @showing.retain(effect => effect.progress() < 1.0)
}
