import test_tabs { css, open_tab }

test "the page draws the first puzzle's lace" with test_tabs {
  tab = open_tab("/")
  expect tab.count(css(".tile")) == 729
  expect tab.count(css(".tile.sure")) == 7 * 6 * 8
}
