import test_tabs { css, open_tab }
import ../steps { enter, pin }

with test_tabs

test "finding all three stencils dyes the lace, and leads on to the next puzzle" {
  tab = open_tab("/?play=gentle-12")
  enter(tab, ".####..## #####...# .###.###?")
  expect tab.count(css(".dyed")) == 0
  enter(tab, "#", first: 26)
  expect tab.count(css(".dyed .tile.sure")) == 252
  expect tab.texts(css(".solved p")) == [
    "The lace has 6 × 6 × 7 = 252 pieces, and no other stencils fit these counts. "
      + "You found it without a hint.",
  ]
  tab.click("On to Tricky 1")
  expect tab.texts(css("h2")) == ["Tricky 1"]
  expect tab.count(css(".tile.faint")) == 729
}

test "a split counts as one hint, and so do all the stages of a step" {
  tab = open_tab("/")
  tab.click(pin("B15"))
  tab.click("Split the 20")
  enter(tab, "?####.#.?")
  for _ in 0..8 { tab.press("h") }
  expect tab.has_text(css(".solved"), "You found it with 3 hints.")
}
