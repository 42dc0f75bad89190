import widgets/dialog
import ./game
import ./hand
import ./keyboard

// Nothing should burst while the player is looking at something else.
task pause_when_away {
  loop {
    await Window.wait_for(["blur", "visibilitychange"])
    game.pause()
    hand.doubt_grip()
  }
}

pub view Paused() {
  <dialog.Dialog
    aria-label="Paused"
    on.keydown={keyboard.ignore_if_held(event)}
    on.close={game.resume()}
  >
    <h2>"The lid is on"</h2>
    <p>"Nothing cooks until you come back."</p>
    <footer class="row">
      <button class="primary" autofocus on.click={game.resume()}>"Keep cooking"</button>
      <button on.click={game.leave()}>"Give up this meal"</button>
    </footer>
  </dialog.Dialog>
}
