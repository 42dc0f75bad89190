// The slip on a guest's placemat, with their order and its time.
import icons { Icon }
import ./bowls { Guest }
import ./game
import ./orders { Faces }
import ./paint/dumplings { ink }

const warning_seconds = 5

pub view Slip(guest: Guest) {
  live order = game.meal.bowls.orders.of(guest)
  live found = List.filled_by(3, place => @order.has_match(place, game.meal.bowls.of(guest)))
  live seconds = game.meal.time_left(guest).ceil_div(1000)
  live full_seconds = game.meal.heat.time_open / 1000
  live is_urgent = @seconds <= warning_seconds and not game.meal.is_over()

  <span
    class="slip"
    class.urgent={@is_urgent}
    role="img"
    aria-label={describe(@order.faces, @found, @seconds, @is_urgent)}
  >
    for place, face in @order.faces key place {
      <span class="wanted" class.found={@found[place]}>
        <b style.color={ink(face)}>{face}</b>
        if @found[place] { <Icon class="tick" name={icons.check}/> }
      </span>
    }
    <span class="clock">
      if @is_urgent {
        <b>"Hurry!"</b>
      } else {
        <span class="gauge" style.--share={F64(@seconds) / F64(@full_seconds)}></span>
      }
      <b>"{@seconds}s"</b>
    </span>
  </span>
}

// For a screen reader.
fn describe(faces: Faces, found: [Bool], seconds: Int, is_urgent: Bool) -> Text {
  numbers = faces.map(face => "{face}")
  there =
    List.filled_by(3, place => place).filter(place => found[place]).map(place => numbers[place])
  progress = if there.is_empty() { "none" } else { there.join(", ") }
  warning = if is_urgent { " Hurry!" } else { "" }
  "Orders {numbers.join(", ")}, with {progress} in the bowl. {seconds.with_noun("second", "seconds")} left.{warning}"
}
