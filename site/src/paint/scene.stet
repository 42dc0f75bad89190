// Paints one whole frame, from the back to the front.
import browser
import ../dumpling { Stage }
import ../layout { Layout }
import ../meal { Meal }
import ./brush { Pen, place }
import ./dumplings
import ./stove

pub fn paint(pen: Pen, layout: Layout, meal: Meal, time: F64) {
  prepare(pen, layout)
  place(pen, layout.pot(), () => {
    stove.paint_pot(pen, time)
    for stage in [Stage.under, :afloat, :split] { paint_floaters(pen, meal, stage, time) }
  })
}

fn prepare(pen: Pen, layout: Layout) {
  scale = F64(pen.canvas.width) / layout.width
  pen.set_transform(scale, 0, 0, scale, 0, 0)
  pen.clear_rect(0, 0, layout.width, layout.height + 2.0)
  pen.line_cap = :round
  pen.line_join = :round
  pen.text_align = :center
  pen.font = "900 36px ui-rounded, 'Arial Rounded MT Bold', system-ui, sans-serif"
}

fn paint_floaters(pen: Pen, meal: Meal, stage: Stage, time: F64) {
  for floater in meal.pot.floaters {
    if floater.dumpling.stage == stage { dumplings.paint_floater(pen, floater, meal.heat, time) }
  }
}
