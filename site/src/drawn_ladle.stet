// Where the ladle is drawn on the stage. This has no say in what it takes.
import ./aim
import ./bowls { Guest }
import ./dumpling { Step }
import ./game
import ./hand

// In this many milliseconds, it glides about two thirds of the way to its rest.
const glide_time = 60.0

pub var position = game.layout.ladle_rest(:fox)

// The ladle makes room for the receipts.
fn resting_beside() -> Guest {
  if game.receipts.is_empty() { return hand.offered_to }
  choices = [Guest.frog, :panda, :fox]
  choices.first_where(guest => game.receipts.all(it => it.serving.guest != guest))
    else hand.offered_to
}

// Over the pot the ladle never lags, since it has to agree with the highlight.
pub fn advance(step: Step) {
  @position = match aim.point {
    some(point) => game.layout.pot() + point
    none => {
      rest = game.layout.ladle_rest(resting_beside())
      @position.toward(rest, 1.0 - (F64(step) / -glide_time).exp())
    }
  }
}
