import test_tabs { css, open_tab, wait }

test "the pot is drawn" with test_tabs {
  tab = open_tab("/")
  wait(100ms)
  expect tab.color_at(css("canvas"), 340.0, 340.0).a == 255
}
