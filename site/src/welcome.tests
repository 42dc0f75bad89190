import test_tabs { BrowserTab, css, open_tab }

with test_tabs

fn expect_card_fits(tab: BrowserTab) {
  expect not tab.overflows_horizontally(css("html, .welcome"))
  (card, start) = (tab.bounding_box(css(".welcome")), tab.bounding_box("Start cooking"))
  expect start.y + start.height <= card.y + card.height
  expect card.x >= 0.0 and card.y >= 0.0
  expect card.y + card.height <= tab.bounding_box(css("main")).height
}

test "the welcome card fits a phone that's held sideways" {
  set_time_limit(3m)
  tab = open_tab("/")
  tab.resize(667, 375)
  expect_card_fits(tab)
}
