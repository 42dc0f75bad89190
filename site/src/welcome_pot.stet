// The pot that boils beside the welcome card. It's only for show, so it has no ladle, makes no
// sound and sets no record.
import ./dumpling { Step }
import ./effects { Effects }
import ./meal { Meal }

pub var meal = well_under_way()
pub var playing_out = Effects()

fn fresh_meal() -> Meal { Meal(1, :boil) }

// A player first sees it 13 seconds in.
fn well_under_way() -> Meal {
  var shown = fresh_meal()
  for _ in 0..260 { _ = shown.advance(50, none) }
  shown
}

pub fn reset() {
  @meal = well_under_way()
  @playing_out = Effects()
}

// Once the last burst has faded, it starts over.
pub fn advance(step: Step) {
  @playing_out.age(F64(step) / 1000.0)
  for burst in @meal.advance(step, none) {
    @playing_out.add(:burst(burst.position))
    _ = @playing_out.begin_next()
  }

  if @meal.is_over() and @playing_out.is_empty() { @meal = fresh_meal() }
}
