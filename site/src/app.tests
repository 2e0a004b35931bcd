import test_tabs { css, open_tab }

test "the page draws the first puzzle's lace and counts" with test_tabs {
  tab = open_tab("/")
  expect tab.count(css(".tile")) == 729
  expect tab.texts(css(".pin")) == ["1", "3", "1", "2", "20", "46", "2", "3", "18"]
  tab.click(css(".pin[data-strip=B15] text"))
  expect tab.texts(css(".pin.lit")) == ["20"]
}
