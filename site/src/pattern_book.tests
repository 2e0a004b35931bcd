import test_tabs { BrowserTab, css, open_tab }
import ./steps { cell, enter }

with test_tabs

// How a puzzle is announced, how it's styled, and its caption.
fn swatch(tab: BrowserTab, name: Str) -> List<Text> {
  link = "a[href='?play={name}'][data-state]"
  ["aria-label", "data-state"].filter_map(attribute => tab.attribute(css(link), attribute))
    + tab.texts(css("{link} small"))
}

test "a puzzle is new again once its marks are gone, unless its lace was found" {
  tab = open_tab("/?play=warmup-1")
  shelf = open_tab("/?show=book")
  new = swatch(shelf, "warmup-1")
  expect new == ["Warm-up 1, new", "new", ""]
  tab.click(cell(0))
  expect swatch(shelf, "warmup-1") == ["Warm-up 1, begun", "begun", "1 · begun"]
  tab.click("Start over")
  expect swatch(shelf, "warmup-1") == new
  for _ in 0..3 { tab.click(cell(0)) }
  expect swatch(shelf, "warmup-1") == new
  enter(tab, "#####.#.#")
  tab.click("Start over")
  expect swatch(shelf, "warmup-1") == ["Warm-up 1, found", "found", "1 · found"]
}
