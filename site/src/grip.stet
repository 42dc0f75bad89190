// What's pressing the ladle into the broth. Only the same thing can release it.

// A pointer is a mouse, a pen or a finger.
pub type Holder = pointer(id: Int) | space_bar

// A grip is in doubt once the player has left the window, and may have let go where the page can't
// hear. It still scoops if it's released, but keeps nothing else from the ladle.
pub type Grip = loose | firm(Holder) | in_doubt(Holder)

pub fn Grip.is_held_by(self, holder: Holder) -> Bool {
  self == :firm(holder) or self == :in_doubt(holder)
}

// Whether a new press can take the ladle.
pub fn Grip.is_free(self) -> Bool { self is not :firm(_) }

pub fn Grip.can_be_moved_by(self, holder: Holder) -> Bool { @is_free() or @is_held_by(holder) }

// Returns whether this was what held it.
pub fn Grip.let_go(edit self, holder: Holder) -> Bool {
  if not @is_held_by(holder) { return false }
  self = :loose
  true
}

pub fn Grip.doubt(edit self) {
  if self is :firm(holder) { self = :in_doubt(holder) }
}

// These two end a doubt, once the holder shows whether it was let go.
pub fn Grip.confirm_held(edit self, holder: Holder) {
  if self == :in_doubt(holder) { self = :firm(holder) }
}

pub fn Grip.confirm_released(edit self, holder: Holder) {
  if self == :in_doubt(holder) { self = :loose }
}
