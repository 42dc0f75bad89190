import ./game
import ./hand
import ./stage { Stage }
import ./words

view Page() {
  <main class="dark {game.layout.name}">
    <header>
      <h1>"Dumpling Pot Dice"</h1>
      if game.phase == :welcome {
        <button on.click={game.start(game.choose_seed(), :boil)}>"Start cooking"</button>
      }
    </header>
    <div class="tabletop"><Stage/></div>
    <p class="hint">
      if game.phase == :playing { {hint()} }
    </p>
  </main>
}

fn hint() -> Text {
  (held, beneath) = (game.meal.ladle, game.meal.pot.highlighted())
  if not held.is_empty() { return "Choose a bowl for {words.numbers(held)}" }
  if beneath.is_empty() { return "Move the ladle over some dumplings" }
  verb = if hand.is_dipped { "Let go" } else { "Press and let go" }
  "{verb} to scoop {words.numbers(beneath)}"
}
