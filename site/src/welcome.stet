// The card that greets a player, beside a pot that's already boiling.
import ./dumpling { Heat }
import ./game
import ./meal { meal_size }
import ./records

var heat = Heat.simmer

table pace(of: Heat) -> Str {
  :simmer  => "Time to think"
  :boil    => "Think fast"
  :furious => "Don't blink"
}

pub view Welcome() {
  <section class="welcome" aria-label="Welcome">
    <h2>"These dice keep boiling."</h2>
    <ol>
      <li><b>"Scoop."</b> " Press on a cluster and let go. The ladle takes all that glows."</li>
      <li>
        <b>"Serve."</b> " Choose a bowl. At six dumplings it scores for pairs, runs and totals."
      </li>
      <li>
        <b>"Dare."</b> " Each dive earns a new number and a star. A split seam is about to burst!"
      </li>
      <li>
        <b>"Hurry."</b>
        " Serve a guest's order in time to earn the bonus and raise it. Each burst lowers it."
      </li>
    </ol>
    <div class="heats" role="group" aria-label="Heat">
      for choice in Heat.all {
        <button id={choice.name} aria-pressed={choice == @heat} on.click={@heat = choice}>
          <b>{choice.label}</b> " " <small>{pace(choice)}</small>
          if records.best(choice) > 0 {
            <small class="best">"Best {records.best(choice).with_commas()}"</small>
          }
        </button>
      }
    </div>
    <button class="primary" autofocus on.click={game.start(@heat)}>"Start cooking"</button>
    <small>"A meal is {meal_size} dumplings. More stars mean more points."</small>
  </section>
}
