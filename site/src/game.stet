// The meal that's being played, and everything that can be done to it.
import router
import ./bowls { Guest }
import ./dumpling { Heat, Step }
import ./layout { Layout }
import ./meal { Meal }
import ./vector { Vector }

pub type Phase = welcome | playing

pub var phase = Phase.welcome
pub var meal = display_meal()
pub var layout = window_layout()

// The seconds for which the pot has boiled, which every animation goes by.
pub var time = 0.0

fn window_layout() -> Layout {
  (width, height) = Window.size()
  Layout.for_window(width, height)
}

task follow_window {
  loop {
    await Window.wait_for(["resize"])
    @layout = window_layout()
  }
}

// The pot that boils beside the welcome card is already well under way.
fn display_meal() -> Meal {
  var shown = Meal(1, :boil)
  for _ in 0..260 { _ = shown.advance(50, none) }
  shown
}

// An address such as ?pot=42 always gives the same dumplings.
pub fn choose_seed() -> Int { router.query("pot")?.to_int() else Random.below(1_000_000) }

pub fn start(seed: Int, heat: Heat) {
  @meal = Meal(seed, heat)
  @phase = :playing
}

pub fn advance(step: Step, aim: Vector?) {
  @time += F64(step) / 1000.0
  _ = @meal.advance(step, aim)
  if @phase == :welcome and @meal.is_over() { @meal = Meal(1, :boil) }
}

pub fn scoop() {
  if @phase == :playing { @meal.scoop() }
}

pub fn tip(guest: Guest) {
  if @phase == :playing { @meal.tip(guest) }
}
