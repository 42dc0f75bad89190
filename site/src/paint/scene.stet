// Paints one whole frame, from the back to the front.
import browser
import math { pi }
import ../bowls { Guest }
import ../dumpling { Stage }
import ../effects { Effect, Feast }
import ../layout { Layout }
import ../meal { Meal }
import ../vector { Vector }
import ./brush { Pen, place }
import ./dumplings
import ./flourishes
import ./guests { Mood }
import ./ladle
import ./stove
import ./tableware

// All that a frame shows, apart from the meal. The time is in seconds.
pub data Scene {
  layout: Layout,
  time: F64,
  is_table_laid: Bool,
  ladle_at: Vector,
  is_dipped: Bool,
  offered_to: Guest,
  effects: List<Effect>,
}

// The pot and the placemats are large and never change, so they have a canvas of their own.
pub fn paint_backdrop(pen: Pen, layout: Layout, is_table_laid: Bool) {
  prepare(pen, layout)
  place(pen, layout.pot(), () => stove.paint_pot(pen))
  if not is_table_laid { return }
  for guest in Guest.all { tableware.paint_placemat(pen, layout, guest) }
}

pub fn Scene.paint(self, pen: Pen, meal: Meal) {
  prepare(pen, @layout)
  place(pen, @layout.pot(), () => @paint_broth(pen))
  @paint_floaters(pen, meal, :under)
  if @is_table_laid {
    for guest in Guest.all { @paint_seat(pen, meal, guest) }
    place(pen, @ladle_at, () => ladle.paint_mesh(pen, @is_dipped))
  }

  for effect in @effects { @paint_effect(pen, effect) }
  @paint_highlights(pen, meal)
  @paint_floaters(pen, meal, :afloat)
  if @is_table_laid { @paint_ladle(pen, meal) }
  @paint_floaters(pen, meal, :split)

  // These come last, so that nothing else can hide one.
  @paint_seams(pen, meal)
}

// Only the latest stir shows, or the foam of many would pile up.
fn Scene.paint_broth(self, pen: Pen) {
  stove.paint_boiling(pen, @time)
  swirl = @effects.last_where(effect => effect.happening == :swirl) else return
  flourishes.paint_swirl(pen, swirl.progress(), @time)
}

fn Scene.paint_seams(self, pen: Pen, meal: Meal) {
  place(pen, @layout.pot(), () => {
    for floater in meal.pot.floaters {
      if floater.dumpling.stage == :split { dumplings.paint_split_seam(pen, floater, @time) }
    }
  })
}

fn Scene.paint_ladle(self, pen: Pen, meal: Meal) {
  angle = @layout.handle_angle(@ladle_at, ladle.handle_length)
  place(pen, @ladle_at, () => {
    ladle.paint_rim_and_handle(pen, angle, @is_dipped)
    ladle.paint_load(pen, meal.ladle)
  })
}

fn prepare(pen: Pen, layout: Layout) {
  scale = F64(pen.canvas.width) / layout.width
  pen.reset_transform()
  pen.clear_rect(0, 0, pen.canvas.width, pen.canvas.height)
  pen.scale(scale, scale)
  pen.line_cap = :round
  pen.line_join = :round
  pen.text_align = :center
  pen.font = "900 36px ui-rounded, 'Arial Rounded MT Bold', system-ui, sans-serif"
}

fn Scene.paint_floaters(self, pen: Pen, meal: Meal, stage: Stage) {
  place(pen, @layout.pot(), () => {
    for floater in meal.pot.floaters {
      if floater.dumpling.stage == stage { dumplings.paint_floater(pen, floater, meal.heat, @time) }
    }
  })
}

fn Scene.paint_highlights(self, pen: Pen, meal: Meal) {
  for floater in meal.pot.floaters {
    if floater.is_highlighted {
      dumplings.paint_highlight(pen, @layout.pot() + floater.position, floater.dumpling.stage)
    }
  }
}

fn Scene.paint_seat(self, pen: Pen, meal: Meal, guest: Guest) {
  bowl = meal.bowls.of(guest)
  pouring = @effects.last_where(effect => effect.happening == :pour(guest))?.progress() else 0.0
  place(pen, @layout.bowl(guest), scale: 1.0 + 0.06 * (pouring * pi).sin(), () => {
    tableware.paint_bowl(pen, guest)
    tableware.paint_contents(pen, bowl)
    tableware.paint_prospects(pen, meal.on_offer(), bowl.size)
  })

  head = @layout.head(guest)
  sway = 0.05 * (@time * 1.4 + 2.0 * F64(Int(guest))).sin()
  place(pen, head, scale: @layout.head_scale, turn: sway, () => {
    guests.paint_guest(pen, guest, @mood_of(guest, meal), @ladle_at - head, @time)
  })
}

fn Scene.mood_of(self, guest: Guest, meal: Meal) -> Mood {
  if @effects.any(effect => effect.is_feast_for(guest)) { return :eating }
  if guest == @offered_to and not meal.ladle.is_empty() { :hungry } else { :waiting }
}

fn Scene.paint_effect(self, pen: Pen, effect: Effect) {
  progress = effect.progress()
  match effect.happening {
    :splash(at) => place(pen, @layout.pot() + at, () => flourishes.paint_splash(pen, progress))
    :burst(at) => place(pen, @layout.pot() + at, () => flourishes.paint_burst(pen, progress))
    :penalty(at) => place(pen, @layout.pot() + at, () => flourishes.paint_penalty(pen, progress))
    :feast(Feast { serving, .. }) => {
      bowl = @layout.bowl(serving.guest)
      mouth = @layout.head(serving.guest) + guests.mouth(serving.guest) * @layout.head_scale
      place(pen, bowl, () => flourishes.paint_feast(pen, serving, mouth - bowl, progress))
    }
    :pour(_) => {}          // The bowl swells, in paint_seat.
    :bonus_change(_) => {}  // The scoreboard shows this.
    :swirl => {}            // This is beneath all the rest, in paint_broth.
  }
}
