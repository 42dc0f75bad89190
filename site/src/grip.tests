const mouse = Holder.pointer(1)

test "a firm grip keeps the ladle from all but its holder" {
  var grip = Grip.firm(mouse)
  other = each(Holder.pointer(2), Holder.space_bar)
  expect not grip.is_free() and grip.can_be_moved_by(mouse) and not grip.can_be_moved_by(other)
  expect not grip.let_go(other)
  grip.confirm_released(mouse)
  expect grip.let_go(mouse) and grip == :loose
}

test "a grip that's in doubt is free for the taking, but its holder can still let go" {
  var grip = Grip.firm(mouse)
  grip.doubt()
  expect grip.is_free() and grip.can_be_moved_by(:space_bar)
  expect not grip.let_go(:space_bar)
  expect grip.let_go(mouse) and grip == :loose
}

test "only the holder ends a doubt" {
  holder = each(mouse, Holder.space_bar)
  var held = Grip.in_doubt(:space_bar), released = Grip.in_doubt(:space_bar)
  held.confirm_held(holder)
  released.confirm_released(holder)
  if holder == :space_bar {
    expect (held, released) == (:firm(:space_bar), :loose)
  } else {
    expect held == :in_doubt(:space_bar) and released == held
  }
}
