import test_tabs { css, open_tab, role }
import ./steps { tiles_in }

test "the help shows a lace after each cut, and keeps the puzzle's keys out" with test_tabs {
  tab = open_tab("/")
  tab.click("How to play")
  pieces = [1, 2, 3].map(
    figure => [1, 2].sum(
      path => tiles_in(tab, ".cuts figure:nth-child({figure}) path:nth-child({path})")
    )
  )
  expect pieces == [8 * 81, 8 * 6 * 9, 8 * 6 * 6]
  expect tab.has_text(role(:dialog), "B2 is the second strip from the right corner")
  tab.press("h")
  tab.press("escape")
  expect tab.count(role(:dialog)) == 0 and tab.count(css(".hint")) == 0
}

test "the help says which keys are only for puzzles" with test_tabs {
  tab = open_tab("/?show=studio")
  for step in ["How to play", "Keyboard"] { tab.click(step) }
  expect tab.texts(css("details h3, details dt")) == [
    "In a puzzle or the studio", "Undo", "Redo",
    "Only in a puzzle", "Hint, or more of one", "Next strip", "Previous strip",
  ]
  expect tab.has_text(css("details p"), "In a puzzle, Backspace clears")
}
