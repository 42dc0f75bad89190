import test_tabs { BrowserTab, css, open_tab }

with test_tabs

fn expect_card_fits(tab: BrowserTab) {
  expect not tab.overflows_horizontally(css("html, .welcome"))
  (card, start) = (tab.bounding_box(css(".welcome")), tab.bounding_box("Start cooking"))
  expect start.y + start.height <= card.y + card.height
  expect card.x >= 0.0 and card.y >= 0.0
  expect card.y + card.height <= tab.bounding_box(css("main")).height
}

test "the welcome card fits a phone that's held sideways" {
  set_time_limit(3m)
  tab = open_tab("/")
  tab.resize(667, 375)
  expect_card_fits(tab)
}

test "the welcome card fits every shape of window, with three records on it" {
  set_time_limit(5m)
  tab = open_tab("/")
  tab.store(:local, "records", `{"best_by_heat":{"simmer":2000,"boil":2000,"furious":2000}}`)
  sides = [320, 360, 390, 480, 519, 520, 568, 667, 759, 760, 844, 1024]
  for width in sides {
    for height in sides {
      // The smallest phone is 320 by 480. In less room than that, the card has to scroll.
      if max(width, height) < 480 { continue }
      tab.resize(width, height)
      expect_card_fits(tab)
    }
  }
}

test "on a sideways phone, the welcome card is clear of the pot" {
  set_time_limit(3m)
  tab = open_tab("/")
  (width, height) = each((800, 360), (844, 390), (740, 360), (667, 375), (640, 360), (568, 320))
  tab.resize(width, height)
  expect_card_fits(tab)

  // The pot and its handles end within a square at the stage's left.
  stage = tab.bounding_box(css("#play"))
  expect tab.bounding_box(css(".welcome")).x >= stage.x + stage.height
}

test "the welcome card tells of orders and bursts, and stays off the pot on an upright phone" {
  set_time_limit(3m)
  tab = open_tab("/")
  tab.store(:local, "records", `{"best_by_heat":{"boil":2312}}`)
  tab.resize(390, 800)
  expect tab.texts(css(".welcome li"))[3]
    == "Hurry. Serve a guest's order in time to earn the bonus and raise it. Each burst lowers it."
  expect tab.texts(css("#boil .best")) == ["Best 2,312"]

  // The pot's rim ends 669 units down a stage that's 720 wide.
  stage = tab.bounding_box(css("#play"))
  expect tab.bounding_box(css(".welcome")).y >= stage.y + stage.width * 669.0 / 720.0
}
