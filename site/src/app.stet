import ./game
import ./stage { Stage }

view Page() {
  <main class="dark {game.layout.name}">
    <header><h1>"Dumpling Pot Dice"</h1></header>
    <div class="tabletop"><Stage/></div>
  </main>
}
