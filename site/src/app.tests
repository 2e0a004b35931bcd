import test_tabs { css, open_tab }
import ./steps { cell, stencil }

with test_tabs

test "each puzzle keeps its own marks, and takes nothing over from the last" {
  tab = open_tab("/")
  tab.click(cell(0))
  tab.click("Hint")
  tab.click("Pattern book")
  tab.click("Fiendish 2, new")
  expect tab.texts(css(".pin")) == ["9", "15", "0", "9", "36", "18"]
  expect stencil(tab) == "?????????"
  expect tab.is_disabled("Undo") and tab.count(css(".hint, .pin.lit")) == 0
  tab.back()
  tab.click("Warm-up 1, begun")
  expect stencil(tab) == "#????????"
}

test "Play goes back to the puzzle that was open, and a new visit to the one last worked on" {
  tab = open_tab("/?play=tricky-3")
  tab.click("Pattern book")
  tab.click("Play")
  expect tab.texts(css("h2")) == ["Tricky 3"]
  tab.click(cell(0))
  expect open_tab("/").texts(css("h2")) == ["Tricky 3"]
}

test "clicking about at random breaks nothing" {
  set_time_limit(120s)
  open_tab(each("/", "/?play=fiendish-3", "/?show=studio")).run_random_steps(60)
}
