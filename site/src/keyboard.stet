// Playing without a pointer.
import browser
import widgets/shortcuts { Command }
import ./aim
import ./bowls { Guest }
import ./dumpling { Step }
import ./game
import ./hand
import ./vector { Vector, xy }

pub type Action = tip(Guest) | stir | pause

pub const commands: List<Command<Action>> = [
  Command { id: Action.tip(:panda), label: "Tip into Panda's bowl", keys: "1" },
  Command { id: Action.tip(:fox), label: "Tip into Fox's bowl", keys: "2" },
  Command { id: Action.tip(:frog), label: "Tip into Frog's bowl", keys: "3" },
  Command { id: Action.stir, label: "Stir the pot", keys: "s" },
  Command { id: Action.pause, label: "Pause", keys: "escape" },
]

var listener = shortcuts.Listener()
var held_arrows = Map<Text, Vector>()

// How fast the arrows are moving the ladle, in units a millisecond.
var speed = 0.0

table direction(key: Str) -> Vector? {
  "ArrowLeft"  => xy(-1.0, 0.0)
  "ArrowRight" => xy(1.0, 0.0)
  "ArrowUp"    => xy(0.0, -1.0)
  "ArrowDown"  => xy(0.0, 1.0)
  else         => none
}

// An arrow that's let go during a pause may never be reported.
task forget_keys {
  restart on game.phase

  @held_arrows.clear()
}

// The window hears a key before anything on the page can keep it, as a tooltip does with Escape.
task listen {
  window.on_keydown(event => press(event), capture: true)
  window.on_keyup(event => release(event), capture: true)
}

fn arrows_heading() -> Vector {
  var sum = Vector {}
  for _, arrow in @held_arrows { sum += arrow }
  sum.at_most(1.0)
}

// It gathers speed, so that a tap is a nudge and a long press crosses the pot.
pub fn steer(step: Step) {
  heading = arrows_heading()
  if heading.length() == 0.0 {
    @speed = 0.0
    return
  }

  @speed = (@speed + 0.002 * F64(step)).clamp(0.2, 0.65)
  aim.nudge(heading * (@speed * F64(step)))
}

fn press(event: KeyboardEvent) {
  if game.phase != :playing or event.alt_key or event.ctrl_key or event.meta_key { return }
  if direction(event.key) is some(arrow) {
    event.prevent_default()
    @held_arrows[event.key] = arrow
  } else if event.key == " " {
    event.prevent_default()
    if not event.repeat { hand.press_space() }
  } else if not event.repeat and command_for(event) is some(command) {
    // Otherwise Escape would go on to close the dialog that it opens.
    event.prevent_default()
    match command {
      :tip(guest) => hand.tip(guest)
      :stir => game.stir()
      :pause => game.pause()
    }
  }
}

fn command_for(event: KeyboardEvent) -> Action? {
  @listener.press(KeyEvent { key: event.key, code: event.code, shift: event.shift_key }, commands)
}

// For a dialog, which a key that's been down since before it opened would otherwise close.
// Stet already does this for Enter.
pub fn ignore_if_held(event: KeyEvent) {
  if event.repeat and event.key is " " | "Escape" { event.prevent_default() }
}

fn release(event: KeyboardEvent) {
  _ = @held_arrows.swap_remove(event.key)
  if event.key != " " { return }

  // Otherwise Space would also press whichever bowl was last clicked.
  if game.phase == :playing { event.prevent_default() }
  hand.release_space()
}
