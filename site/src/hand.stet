// The hand that holds the ladle, whether it's a mouse, a finger or the keyboard.
import browser
import ./aim
import ./bowls { Guest }
import ./game
import ./vector { Vector, xy }

// What's pressing the ladle into the broth. Only the same thing can release it.
type Grip = loose | pointer(id: Int) | space_bar

var grip = Grip.loose

// The player has left the window since the press, and may have let go where the page can't hear.
var is_in_doubt = false

// A grip that's in doubt still scoops if it's released, but keeps nothing else from the ladle.
live is_free = @grip == :loose or @is_in_doubt

// The fingers that have been on the cloth while the ladle was free. They keep it from nobody, but
// each can drag its load to a bowl.
var on_cloth = Set<Int>()

// The guest whose bowl was last pointed at.
pub var offered_to = Guest.fox

pub live is_dipped = @grip != :loose and aim.point is not none

// A press outlasts a pause, but not its meal.
task let_go {
  restart on game.phase is :playing | :paused

  @grip = :loose
}

fn take_hold(holder: Grip) {
  @grip = holder
  @is_in_doubt = false
}

pub fn doubt_grip() { @is_in_doubt = true }

// What the holder does next shows whether it was let go. That may be in a dialog, so this listens
// at the window.
task watch_holder {
  window.on_keydown(
    event => if event.key == " " { settle(:space_bar, event.repeat) },
    capture: true,
  )
  window.on_pointerdown(event => settle(:pointer(event.pointer_id), false), capture: true)
  window.on_pointermove(
    event => if event.buttons == 0 { settle(:pointer(event.pointer_id), false) },
    capture: true,
  )
}

fn settle(holder: Grip, is_still_held: Bool) {
  if @is_in_doubt and @grip == holder {
    take_hold(if is_still_held { holder } else { :loose })
  }
}

fn on_stage(event: PointerEvent) -> Vector {
  xy(event.x, event.y) * (game.layout.width / event.width)
}

pub fn press(event: PointerEvent) {
  if event.button != 0 or not @is_free { return }
  if not event.touch { take_hold(:pointer(event.id)) }
  move(event)
}

pub fn move(event: PointerEvent) {
  is_holder = @grip == :pointer(event.id)
  if not @is_free and not is_holder { return }
  point = on_stage(event) - game.layout.pot()
  if game.layout.guest_at(on_stage(event)) is some(guest) { offer_to(guest) }

  // A finger can't hover. In the pot it has hold of the ladle, whenever it landed.
  if event.touch and aim.is_over_pot(point) {
    take_hold(:pointer(event.id))
  } else if event.touch and not is_holder {
    @on_cloth.add(event.id)
    return
  }

  aim.follow(event.id, point)
}

// An empty ladle scoops, and a loaded one is tipped if it has been dragged to a bowl.
pub fn release(event: PointerEvent) {
  is_holder = @grip == :pointer(event.id)
  can_tip = is_holder or @on_cloth.has(event.id)
  cancel(event)
  if game.meal.ladle.is_empty() {
    if is_holder { game.scoop() }
  } else if can_tip and game.layout.guest_at(on_stage(event)) is some(guest) {
    tip(guest)
  }
}

// Ends a press with nothing scooped, as when the browser takes the gesture away.
pub fn cancel(event: PointerEvent) {
  if @grip == :pointer(event.id) { @grip = :loose }
  _ = @on_cloth.swap_remove(event.id)
}

// A finger leaves as soon as it's lifted.
pub fn leave(event: PointerEvent) {
  if @grip == :loose { aim.withdraw(event.id) }
}

pub fn press_key() {
  if not @is_free { return }
  take_hold(:space_bar)
  aim.bring_over_pot()
}

pub fn release_key() {
  if @grip != :space_bar { return }
  @grip = :loose
  game.scoop()
}

pub fn offer_to(guest: Guest) { @offered_to = guest }

pub fn tip(guest: Guest) {
  offer_to(guest)
  game.tip(guest)
}
