import test_tabs { css, role, wait }
import ./bowls { Guest }
import ./player { middle, sit_down }

with test_tabs

test "nothing cooks while the lid is on" {
  set_time_limit(3m)
  var player = sit_down(layout: :portrait)
  player.boil(80)
  player.tab.click("Pause")
  wait(4s)
  player.tab.click("Keep cooking")
  player.scoop_at(middle)
  expect player.hint() == "Choose a bowl for 3, 6, 6"
}

test "leaving the tab pauses the meal, and drops a scoop that was half made" {
  set_time_limit(3m)
  var player = sit_down(layout: :portrait)
  player.boil(80)
  player.point_at(middle)
  player.tab.pointer_down()
  player.tab.hide()
  wait(5m)
  player.tab.show()
  expect player.tab.is_visible("The lid is on")
  player.tab.press("escape")
  player.boil(1)
  player.tab.pointer_up()
  expect player.scoreboard() == ["0", "96", "0"]
  player.scoop_at(middle)
  expect player.scoreboard() == ["0", "93", "0"]
}

test "a meal that's given up leaves nothing in the next one" {
  set_time_limit(3m)
  var player = sit_down(layout: :portrait)
  player.boil(80)
  player.scoop_at(middle)
  player.tip(:fox)
  player.tab.click("Pause")
  player.tab.click("Give up this meal")
  expect not player.tab.overflows_horizontally(css("html"))
  player.tab.click("Start cooking")
  expect player.scoreboard() == ["0", "96", "0"]
  expect player.tab.texts(css(".outlook")) == ["0 of 6", "0 of 6", "0 of 6"]
}

test "holding Escape keeps the lid on" {
  set_time_limit(3m)
  tab = sit_down().tab
  tab.key_down("escape")
  tab.key_repeat("escape")
  tab.key_up("escape")
  expect tab.is_visible("The lid is on")
}

test "one press of Escape pauses, though a tooltip shows" {
  set_time_limit(3m)
  var player = sit_down()
  player.boil(80)
  player.tab.hover("Mute")
  player.boil(10)
  expect player.tab.texts(role(:tooltip)) == ["Mute"]
  player.tab.press("escape")
  expect player.tab.is_visible("The lid is on")
  expect player.tab.texts(role(:tooltip)) == []
}

test "one press of Escape pauses, whatever the pointer and the focus are on" {
  set_time_limit(5m)
  tab = sit_down(layout: :portrait).tab
  tab.set_frame_rate(2)
  tools = List.filled_by(tab.count(css(".toolbar button")), i => {
    css(".toolbar button:nth-child({i + 1})")
  })

  buttons = tools + Guest.all.map(guest => css("#{guest.name}"))
  expect buttons.size == tab.count(css("button"))
  for pointed_at in buttons + [css("#play")] {
    for focused in buttons {
      tab.focus(focused)
      tab.hover(pointed_at)
      wait(500ms)
      tab.press("escape")
      expect tab.is_visible("The lid is on")
      tab.press("escape")
      expect not tab.is_visible("The lid is on")
    }
  }
}
