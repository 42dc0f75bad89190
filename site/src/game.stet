// The state of the page, and what moves it on.
import ./dumpling { Step }
import ./layout { Layout }
import ./meal { Meal }

pub var meal = Meal(1, :boil)
pub var layout = window_layout()

fn window_layout() -> Layout {
  (width, height) = Window.size()
  Layout.for_window(width, height)
}

task follow_window {
  loop {
    await Window.wait_for(["resize"])
    @layout = window_layout()
  }
}

pub fn advance(step: Step) { _ = @meal.advance(step, none) }
