import test_tabs { css, open_tab }
import ../steps { cell, enter, stencil }

with test_tabs

test "a hint says where to look, then why, and then makes the mark" {
  tab = open_tab("/")
  tab.click("Hint")
  expect tab.is_visible("Look at strip A1. It settles a cell by itself.")
  expect tab.is_visible("Strip A1 has 1 piece")
  tab.click("Show me")
  expect tab.texts(css(".hint p")) == [
    "If the large stencil’s top corner cell were cut, A1 would have exactly 0. "
      + "It has 1, so that cell is kept.",
  ]
  expect tab.count(css("#cell-0.lit")) == 1
  tab.click("Mark it")
  expect stencil(tab) == "#????????"
  expect tab.count(css(".hint")) == 0
}

test "a wrong mark is pointed out before anything else" {
  tab = open_tab("/")
  enter(tab, "#????#")
  tab.click("Hint")
  expect tab.is_visible("At least one of your marks is wrong.")
  tab.click("Show me")
  expect tab.is_visible("The large stencil’s lower left cell should be cut.")
  tab.click("Mark it")
  expect stencil(tab) == "#????.???"
}

test "a hint goes as soon as the marks that it was about change" {
  tab = open_tab("/")
  tab.click(cell(0))
  for change in ["Undo", "Redo", cell(4), "Start over"] {
    tab.click("Hint")
    tab.click("Show me")
    tab.click(change)
    expect tab.count(css(".hint")) == 0
  }
}

test "double clicks don't give away more than was asked for" {
  tab = open_tab("/")
  tab.double_click("Hint")
  tab.double_click("Show me")
  expect tab.is_visible("Mark it")
  expect stencil(tab) == "?????????"
}

test "holding the hint key down asks only once" {
  tab = open_tab("/")
  tab.key_down("h")
  for _ in 0..5 { tab.key_repeat("h") }
  expect tab.is_visible("Show me")
  expect stencil(tab) == "?????????"
}

test "a hint from two strips lights both of their pins, and opens the second" {
  // This is Pascal's triangle, with all but the small stencil's hexagon marked.
  tab = open_tab("/?play=lace-4d092f1")
  enter(tab, "##.##.#.# ##.##.#.# #???#???#")
  tab.click("Hint")
  expect tab.is_visible("Weigh strips A3 and B2 together.")
  expect tab.count(css(".pin.lit")) == 2
  expect tab.count(css(".lit[data-strip=A3], .lit[data-strip=B2]")) == 2
  expect tab.is_visible("Strip B2 has 2 pieces")
}

test "a plain step on a long strip comes in the usual stages" {
  tab = open_tab("/?play=lace-30e435d-A18-A27-B27-C27")
  tab.click("Hint")
  expect tab.is_visible("Look at strip A18. It settles a cell by itself.")
  expect tab.is_visible("Strip A18 has 35 pieces")
  tab.click("Show me")
  expect tab.texts(css(".hint p")) == [
    "If the large stencil’s left edge cell were cut, A18 would have at most 18. "
      + "It has 35, so that cell is kept.",
  ]
  tab.click("Mark it")
  expect stencil(tab) == "?#???????"
}

test "a hint says so when a strip would have either too few or too many" {
  tab = open_tab("/?play=tricky-1")
  for step in [cell(0), "Hint", "Show me"] { tab.click(step) }
  expect tab.texts(css(".hint p")) == [
    "If the small stencil’s left edge cell were cut, A8 would have either at most 8 or at least 10. "
      + "It has 9, so that cell is kept.",
  ]
}

test "if too few could only be 0, the hint says just that" {
  set_time_limit(120s)
  tab = open_tab("/?play=gentle-6")
  for _ in 0..16 {
    for stage in ["Hint", "Show me", "Mark it"] { tab.click(stage) }
  }

  for stage in ["Hint", "Show me"] { tab.click(stage) }
  expect tab.texts(css(".hint p")) == [
    "If the middle stencil’s bottom edge cell were kept, C15 would have either 0 or at least 5. "
      + "It has 4, so that cell is cut.",
  ]
}
