// A button lies over each guest's placemat, and holds the words that go with their bowl.
import ./bowls { Guest, Serving }
import ./combinations
import ./division { bowl_size }
import ./effects { Feast }
import ./game
import ./hand
import ./slip { Slip }
import ./words

// The meal changes in every frame, but these seldom do, so the bowls aren't scored over and over.
live all_bowls = game.meal.bowls
live on_offer = game.meal.on_offer()

pub view Seat(guest: Guest) {
  live corner = game.layout.seat(guest)
  live is_offered = not game.meal.ladle.is_empty()
  live servings = @all_bowls.servings_for(guest, @on_offer)
  live outlook = describe_outlook(guest, @servings)
  live orders_filled = @servings.count(serving => serving.has_filled_order())
  live contents = words.numbers(@all_bowls.of(guest))
  live total = combinations.total(@all_bowls.of(guest))

  // The next bowl's total would look wrong on top of the one that's being eaten.
  live is_eating = game.playing_out.showing.any(effect => effect.is_feast_for(guest))

  <button
    id={guest.name}
    class="plain seat"
    class.offered={@is_offered}
    style.--left={@corner.x}
    style.--top={@corner.y}
    style.--width={game.layout.seat_width}
    style.--height={game.layout.seat_height}
    on.pointerenter={hand.offer_to(guest)}
    on.click={hand.tip(guest)}
  >
    <span class="sr-only">
      "{guest.label} has {if @contents.is_empty() { "nothing" } else { @contents }}."
    </span>
    <span class="caption">
      <b class="favorite">"{words.family_name(guest.favorite)} ×2"</b>
      <Slip guest={guest}/>
      <span class="forecast">
        <span class="outlook">{@outlook}</span>
        if @orders_filled > 0 {
          <b class="promise">
            if @orders_filled == 1 { "Fills the order" } else { "Fills {@orders_filled} orders" }
          </b>
        }
      </span>
    </span>
    if @total > 0 and not @is_eating { <span class="sum"><small>"total "</small>{@total}</span> }
    <kbd aria-hidden="true">{Int(guest) + 1}</kbd>
  </button>
}

// This takes the ladle's resting place beside the bowl, until the next scoop.
pub view Receipt(feast: Feast) {
  corner = game.layout.seat(feast.serving.guest)

  <div class="receipt" style.--left={corner.x} style.--top={corner.y}>
    if feast.out_of > 1 { <div>"Bowl {feast.number} of {feast.out_of}"</div> }
    <strong>"+{feast.serving.points()}"</strong>
    <ul>
      for combination in feast.serving.combinations key combination.places {
        <li>"{combination.kind.label} " <b>{combination.points}</b></li>
      }
      if feast.serving.has_filled_order() {
        <li class="earned">"Order " <b>{feast.serving.bonus}</b></li>
      }
    </ul>
  </div>
}

// How full the bowl is, or what tipping the ladle into it would do.
fn describe_outlook(guest: Guest, servings: [Serving]) -> Text {
  count = @all_bowls.of(guest).size + @on_offer.size
  if @on_offer.is_empty() { return "{count} of {bowl_size}" }
  if servings.is_empty() { return "Makes {count} of {bowl_size}" }
  "Scores {servings.sum(serving => serving.points())}"
}
