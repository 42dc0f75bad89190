// The hand that holds the ladle. The mouse, a finger and Space each have a section of their own.
import browser
import ./aim
import ./bowls { Guest }
import ./game
import ./grip { Grip }
import ./vector { Vector, xy }

var grip = Grip.loose

pub live is_dipped = @grip != :loose and aim.point is not none

// The guest whose bowl was last pointed at.
pub var offered_to = Guest.fox

// A press outlasts a pause, but not its meal.
task let_go {
  restart on game.phase is :playing | :paused

  @grip = :loose
}

// A pointer's events come here first. A firm grip shuts out every other press and move.

pub fn press(event: PointerEvent) {
  if event.button != 0 or not @grip.is_free() { return }
  if event.touch { move_finger(event) } else { press_mouse(event) }
}

pub fn move(event: PointerEvent) {
  if not @grip.can_be_moved_by(:pointer(event.id)) { return }
  if event.touch { move_finger(event) } else { move_mouse(event) }
}

pub fn release(event: PointerEvent) {
  if event.touch { lift_finger(event) } else { release_mouse(event) }
}

// The browser has taken the gesture away, so nothing is scooped or tipped.
pub fn cancel(event: PointerEvent) {
  _ = @grip.let_go(:pointer(event.id))
  _ = @on_cloth.swap_remove(event.id)
}

// The pointer has left the canvas, as a finger does as soon as it's lifted.
pub fn leave(event: PointerEvent) {
  if @grip == :loose { aim.withdraw(event.id) }
}

// The mouse, or a pen, aims by hovering. It takes hold wherever on the stage it's pressed.

fn press_mouse(event: PointerEvent) {
  @grip = :firm(:pointer(event.id))
  move_mouse(event)
}

fn move_mouse(event: PointerEvent) {
  offer_beneath(event)
  aim.follow(event.id, from_pot(event))
}

fn release_mouse(event: PointerEvent) {
  if @grip.let_go(:pointer(event.id)) { scoop_or_tip(event) }
}

// A finger can't hover. It takes hold by being in the pot, whether it landed there or slid in.
// Until then it's on the cloth, where it aims nothing and keeps the ladle from nobody, but can drag
// a loaded ladle to a bowl.

// The fingers that have been on the cloth while the ladle was free.
var on_cloth = Set<Int>()

fn move_finger(event: PointerEvent) {
  offer_beneath(event)
  if aim.is_over_pot(from_pot(event)) { @grip = :firm(:pointer(event.id)) }
  if @grip.is_held_by(:pointer(event.id)) {
    aim.follow(event.id, from_pot(event))
  } else {
    @on_cloth.add(event.id)
  }
}

fn lift_finger(event: PointerEvent) {
  was_on_cloth = @on_cloth.swap_remove(event.id)
  if @grip.let_go(:pointer(event.id)) {
    scoop_or_tip(event)
  } else if was_on_cloth and not game.meal.ladle.is_empty() {
    tip_beneath(event)
  }
}

// Space takes hold where the ladle is, and only ever scoops. keyboard.stet steers and tips.

pub fn press_space() {
  if not @grip.is_free() { return }
  @grip = :firm(:space_bar)
  aim.bring_over_pot()
}

pub fn release_space() {
  if @grip.let_go(:space_bar) { game.scoop() }
}

// Once the player has left the window, what the holder does next shows whether it was let go.

pub fn doubt_grip() { @grip.doubt() }

// That may be in a dialog, so this listens at the window.
task watch_holder {
  window.on_keydown(event => if event.key == " " { watch_space(event) }, capture: true)
  window.on_pointerdown(event => @grip.confirm_released(:pointer(event.pointer_id)), capture: true)
  window.on_pointermove(
    event => if event.buttons == 0 { @grip.confirm_released(:pointer(event.pointer_id)) },
    capture: true,
  )
}

// A key that repeats is still down, and one that's pressed afresh must have come up.
fn watch_space(event: KeyboardEvent) {
  if event.repeat { @grip.confirm_held(:space_bar) } else { @grip.confirm_released(:space_bar) }
}

// The rest is what any holder can do with the ladle.

pub fn offer_to(guest: Guest) { @offered_to = guest }

pub fn tip(guest: Guest) {
  offer_to(guest)
  game.tip(guest)
}

fn scoop_or_tip(event: PointerEvent) {
  if game.meal.ladle.is_empty() { game.scoop() } else { tip_beneath(event) }
}

fn offer_beneath(event: PointerEvent) {
  if game.layout.guest_at(on_stage(event)) is some(guest) { offer_to(guest) }
}

fn tip_beneath(event: PointerEvent) {
  if game.layout.guest_at(on_stage(event)) is some(guest) { tip(guest) }
}

fn on_stage(event: PointerEvent) -> Vector {
  xy(event.x, event.y) * (game.layout.width / event.width)
}

fn from_pot(event: PointerEvent) -> Vector { on_stage(event) - game.layout.pot() }
