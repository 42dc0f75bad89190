import test_tabs { css }
import ./combinations { Face, plain }
import ./player { middle, sit_down }

test "each example makes the combination that it's listed under" {
  for kind in Kind.all {
    faces = example(kind).words().list().filter_map(word => Face.of(try word.to_int()))
    expect kind.is_made_by(plain(faces))
  }
}

test "the help explains stirring, and lists its key" with test_tabs {
  set_time_limit(3m)
  tab = sit_down().tab
  tab.click("How to play")
  expect tab.has_text(css(".help"), "Stirring. Press Stir or S, as often as you like,")
  expect tab.has_text(css(".help"), "it bursts within two and a half seconds unless you scoop it.")
  expect tab.texts(css(".help dl"))[0].contains("Stir the pot S ")
}

test "the help lists the prices, and holds the meal while it's open" with test_tabs {
  set_time_limit(3m)
  var player = sit_down(layout: :portrait)
  tab = player.tab
  player.boil(80)
  tab.click("How to play")
  expect tab.texts(css("tbody td:last-child")).join(" ") == "2 4 6 8 10 3 4 5 8 2 4"
  expect tab.texts(css("tbody tr"))[6] == "Run of four 2 3 4 5 4"
  expect tab.texts(css(".example .chips")) == ["4 ★★ 4 ★★★"]
  expect tab.has_text(css(".example"), "it pays 10, or 20 from Panda.")
  expect tab.has_text(
    css(".help"),
    "An order lasts 45 seconds on Simmer, 30 on Boil and 20 on Furious.",
  )
  expect tab.has_text(
    css(".help"),
    "It starts at 30, and each order that's filled raises it by 30, up to 150. Each burst lowers it by 10, down to 30,",
  )
  expect tab.bounding_box(css("table")).width < tab.bounding_box(css("dialog")).width - 24.0
  test_tabs.wait(4s)
  tab.click("Got it")
  player.scoop_at(middle)
  expect player.hint() == "Choose a bowl for 3, 6, 6"
}
