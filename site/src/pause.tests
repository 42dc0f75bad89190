import test_tabs { css, role, wait }
import ./bowls { Guest }
import ./player { Player, Score, lower_right, middle, sit_down }

with test_tabs

test "nothing cooks while the lid is on" {
  set_time_limit(3m)
  var player = sit_down(layout: :portrait)
  player.boil(80)
  player.tab.click("Pause")
  wait(4s)
  player.tab.click("Keep cooking")
  player.scoop_at(middle)
  expect player.hint() == "Choose a bowl for 3, 6, 6"
}

test "leaving the tab pauses the meal, and keeps a scoop that was half made" {
  set_time_limit(3m)
  var player = sit_down(layout: :portrait)
  player.boil(80)
  player.point_at(middle)
  player.tab.pointer_down()
  player.tab.hide()
  wait(5m)
  player.tab.show()
  expect player.tab.is_visible("The lid is on")
  player.tab.press("escape")
  player.boil(1)
  expect player.scoreboard() == Score { points: 0, left: 96, burst: 0 }
  player.tab.pointer_up()
  expect player.scoreboard() == Score { points: 0, left: 93, burst: 0 }
}

test "leaving the window with the help open puts no lid on behind it" {
  set_time_limit(3m)
  var player = sit_down()
  tab = player.tab
  player.boil(80)
  tab.click("How to play")
  tab.hide()
  wait(10s)
  tab.show()
  expect tab.texts(css("dialog h2")) == ["How to play"]
  tab.click("Got it")
  expect not tab.is_visible(role(:dialog))
  expect player.hint() == "Move the ladle over some dumplings"
  expect tab.texts(css(".clock")) == ["26s", "26s", "26s"]
}

test "a meal that's given up leaves nothing in the next one" {
  set_time_limit(3m)
  var player = sit_down(layout: :portrait)
  player.boil(80)
  player.scoop_at(middle)
  player.tip(:fox)
  player.tab.click("Pause")
  player.tab.click("Give up this meal")
  expect not player.tab.overflows_horizontally(css("html"))
  player.tab.click("Start cooking")
  expect player.scoreboard() == Score { points: 0, left: 96, burst: 0 }
  expect player.tab.texts(css(".outlook")) == ["0 of 6", "0 of 6", "0 of 6"]
}

test "holding Escape keeps the lid on" {
  set_time_limit(3m)
  tab = sit_down().tab
  tab.key_down("escape")
  tab.key_repeat("escape")
  tab.key_up("escape")
  expect tab.is_visible("The lid is on")
}

test "one press of Escape pauses, though a tooltip shows" {
  set_time_limit(3m)
  var player = sit_down()
  player.boil(80)
  player.tab.hover("Mute")
  player.boil(10)
  expect player.tab.texts(role(:tooltip)) == ["Mute"]
  player.tab.press("escape")
  expect player.tab.is_visible("The lid is on")
  expect player.tab.texts(role(:tooltip)) == []
}

test "one press of Escape pauses, whatever the pointer and the focus are on" {
  set_time_limit(5m)
  tab = sit_down(layout: :portrait).tab
  tab.set_frame_rate(2)
  tools = List.filled_by(tab.count(css(".toolbar button")), i => {
    css(".toolbar button:nth-child({i + 1})")
  })

  buttons = tools + [css(".stir")] + Guest.all.map(guest => css("#{guest.name}"))
  expect buttons.size == tab.count(css("button"))
  for pointed_at in buttons + [css("#play")] {
    for focused in buttons {
      tab.focus(focused)
      tab.hover(pointed_at)
      wait(500ms)
      tab.press("escape")
      expect tab.is_visible("The lid is on")
      tab.press("escape")
      expect not tab.is_visible("The lid is on")
    }
  }
}

type HolderKind = mouse | finger | space

// Space brings the ladle to the middle, unless it's already over the pot.
fn hold_middle(player: Player, holder: HolderKind) {
  match holder {
    :mouse => {
      player.point_at(middle)
      player.tab.pointer_down()
    }
    :finger => player.touch(middle)
    :space => player.tab.key_down("space")
  }
}

fn let_go(player: Player, holder: HolderKind) {
  match holder {
    :mouse => player.tab.pointer_up()
    :finger => player.tab.finger_up()
    :space => player.tab.key_up("space")
  }
}

// The ladle is held over 3, 6, 6.
fn dip_ladle(holder: HolderKind) -> Player {
  var player = sit_down(layout: :portrait)
  player.boil(80)
  hold_middle(player, holder)
  player
}

fn expect_scoop(player: Player, holder: HolderKind) {
  expect player.hint() == "Let go to scoop 3, 6, 6"
  expect player.glowing() == [3, 6, 6]
  let_go(player, holder)
  expect player.hint() == "Choose a bowl for 3, 6, 6"
  expect player.scoreboard() == Score { points: 0, left: 93, burst: 0 }
}

test "a press that's held through a pause scoops when it's let go" {
  set_time_limit(3m)
  holder = HolderKind.all[each(0..3)]
  var player = dip_ladle(holder)
  player.tab.press("escape")
  player.tab.press(if holder == :space { "enter" } else { "escape" })
  player.boil(2)
  expect_scoop(player, holder)
}

test "Space that's let go under the lid takes nothing, and nor does the Space that lifts it" {
  set_time_limit(3m)
  player = dip_ladle(:space)
  player.tab.press("escape")
  player.tab.key_up("space")
  expect player.tab.is_visible("The lid is on")
  player.tab.press("space")
  expect player.scoreboard() == Score { points: 0, left: 96, burst: 0 }
  expect player.hint() == "Press and let go to scoop 3, 6, 6"
  hold_middle(player, :mouse)
  expect_scoop(player, :mouse)
}

// A tab can't let go while it's hidden. To the page, never letting go looks just the same.
test "Space that's let go in another window takes nothing, and the next press works" {
  set_time_limit(3m)
  player = dip_ladle(:space)
  player.tab.hide()
  player.tab.show()
  player.tab.click("Keep cooking")
  expect player.scoreboard() == Score { points: 0, left: 96, burst: 0 }
  if each(true, false) {
    hold_middle(player, :mouse)
    player.tab.pointer_up()
  } else {
    player.tab.press("space")
  }

  expect player.hint() == "Choose a bowl for 3, 6, 6"
}

type Lid = escape | button | help | leaving
type Lifting = escape | enter | space | button | outside

// A mouse that's held down can't click.
fn push(player: Player, target: Str, holder: HolderKind?) {
  if holder == :mouse { player.tab.tap(target) } else { player.tab.click(target) }
}

fn put_lid_on(player: Player, lid: Lid, holder: HolderKind) {
  match lid {
    :escape => player.tab.press("escape")
    :button => push(player, "Pause", holder)
    :help => push(player, "How to play", holder)
    :leaving => {
      player.tab.hide()
      player.tab.show()
    }
  }
}

fn lift_lid(player: Player, lifting: Lifting, holder: HolderKind?) {
  tab = player.tab
  match lifting {
    :escape => tab.press("escape")
    :enter | :space => tab.press_in(css("dialog .primary"), lifting.name)
    :button => push(player, css("dialog .primary"), holder)
    :outside => if holder == :mouse {
      tab.finger_down(css("dialog"), 150.0, -8.0, finger: 2)
      tab.finger_up(finger: 2)
    } else {
      tab.point_at(css("dialog"), 150.0, -8.0)
      tab.pointer_down()
      tab.pointer_up()
    }
  }
}

test "whatever holds the ladle through whichever pause, it scoops when it's let go" {
  set_time_limit(3m)
  (holder, lid) = (HolderKind.all[each(0..3)], Lid.all[each(0..4)])
  var player = dip_ladle(holder)
  for lifting in Lifting.all {
    if holder == :space and lifting == :space { continue }
    put_lid_on(player, lid, holder)
    expect player.tab.is_visible(role(:dialog))
    lift_lid(player, lifting, holder)
    expect player.hint() == "Let go to scoop 3, 6, 6"
  }

  player.boil(2)
  expect_scoop(player, holder)
}

test "whatever lets go in whichever pause, it takes nothing, and the next press works" {
  set_time_limit(3m)
  (holder, lid) = (HolderKind.all[each(0..3)], Lid.all[each(0..4)])
  player = dip_ladle(holder)
  for lifting in Lifting.all {
    put_lid_on(player, lid, holder)
    let_go(player, holder)
    expect player.tab.is_visible(role(:dialog))
    lift_lid(player, lifting, none)
    expect player.scoreboard() == Score { points: 0, left: 96, burst: 0 }
    expect not player.tab.is_visible(role(:dialog))
    expect not player.hint().starts_with("Let go")
    hold_middle(player, holder)
    expect player.hint() == "Let go to scoop 3, 6, 6"
  }

  expect_scoop(player, holder)
}

test "whichever release the page never hears, the ladle goes to the next thing that presses" {
  set_time_limit(3m)
  lost = each(0..3)
  next = HolderKind.all[(lost + each(1, 2)) % 3]
  player = dip_ladle(HolderKind.all[lost])
  put_lid_on(player, :leaving, HolderKind.all[lost])
  lift_lid(player, :escape, none)
  hold_middle(player, next)
  expect_scoop(player, next)
}

test "after the window is left, the mouse steers the ladle unless Space shows that it's held" {
  set_time_limit(3m)
  player = dip_ladle(:space)
  put_lid_on(player, :leaving, :space)
  lift_lid(player, :button, :space)
  is_repeating = each(true, false)
  if is_repeating { player.tab.key_repeat("space") }
  player.point_at(lower_right)
  expect player.glowing() == if is_repeating { [3, 6, 6] } else { [2, 5] }
  player.tab.key_up("space")
  expect player.hint() == "Choose a bowl for {if is_repeating { "3, 6, 6" } else { "2, 5" }}"
}

test "a touch that's canceled under the lid takes nothing, and the next press works" {
  set_time_limit(3m)
  player = dip_ladle(:finger)
  player.tab.press("escape")
  player.tab.cancel_touch()
  player.tab.press("escape")
  expect player.scoreboard() == Score { points: 0, left: 96, burst: 0 }
  hold_middle(player, :space)
  expect_scoop(player, :space)
}

test "a press that's held from a meal that's given up takes nothing from the next" {
  set_time_limit(3m)
  var player = dip_ladle(:space)
  player.tab.press("escape")
  player.tab.click("Give up this meal")
  player.tab.click("Start cooking")
  player.boil(80)
  player.tab.key_up("space")
  expect player.hint() == "Press and let go to scoop 3, 6, 6"
}
