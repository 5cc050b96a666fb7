import test_tabs { css, open_tab }

test "the map shows three surveys of the herd, and its clues" with test_tabs {
  tab = open_tab("/")
  expect tab.count(css(".map .tile")) == 61
  expect tab.count(css(".dot .april")) == 7
  expect tab.count(css(".dot .july")) == 7
  expect tab.count(css(".dot .october")) == 7
  expect tab.count(css(".dot .size-tag")) == 4 and tab.count(css(".dot .roll-tag")) == 2
}
