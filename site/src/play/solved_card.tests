import test_tabs { css, open_tab, wait }
import ../steps { enter, pin }

with test_tabs

test "finding all three stencils dyes the lace, and leads on to the next puzzle" {
  tab = open_tab("/?play=gentle-12")
  enter(tab, ".####..## #####...# .###.###?")
  expect tab.count(css(".dyed")) == 0
  enter(tab, "#", first: 26)
  expect tab.count(css(".dyed .tile.sure")) == 252
  expect tab.texts(css(".solved p")) == [
    "The lace has 6 × 6 × 7 = 252 pieces, and no other stencils fit these counts. "
      + "You found it without a hint.",
  ]
  wait(1s)
  expect tab.count(css(".dealer")) == 0
  tab.click("On to Tricky 1")
  expect tab.texts(css("h2")) == ["Tricky 1"]
  expect tab.count(css(".tile.faint")) == 729
}

test "a split counts as one hint, and so do all the stages of a step" {
  tab = open_tab("/")
  tab.click(pin("B15"))
  tab.click("Split the 20")
  enter(tab, "?####.#.?")
  for _ in 0..8 { tab.press("h") }
  expect tab.has_text(css(".solved"), "You found it with 3 hints.")
}

test "the last puzzle in the book, and any outside it, offers another of its level" {
  set_time_limit(120s)
  (name, picture, level) = each(
    ("fiendish-12", "#.#.##.## ##.#####. #.######.", "Fiendish"),
    ("lace-4eaa43f", "#.#.##.## ##.#####. #.######.", "Tricky"),
    (
      "lace-3c72b51-A3-A8-A10-B2-B11-B14-B19-C2-C6-C19-C27",
      "##.####.# #...##### #######..",
      "Gentle",
    ),
    // This one takes trial and error.
    ("lace-5788be4", "..##..##. ######..# .#.######", "Fiendish"),
  )
  tab = open_tab("/?play={name}")
  enter(tab, picture)
  wait(1s)
  expect tab.texts(css(".dealer button")) == ["Deal another {level} puzzle"]
  tab.click("Deal another {level} puzzle")
  wait(1m)
  expect tab.texts(css("h2, .level")) == ["A hidden lace", level]
  expect tab.count(css(".cell.open")) == 27
}
