import test_tabs { css, open_tab }

test "the map has both teams" with test_tabs {
  tab = open_tab("/")
  expect tab.count(css(".map .player.gold")) == 7
  expect tab.count(css(".map .player.green")) == 7
}
