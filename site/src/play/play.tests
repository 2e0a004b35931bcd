import test_tabs { css, open_tab, wait }
import ../rules/grid { strips }
import ../steps { all_stencils, cell, enter, pin, six_pins, stencil, tiles_in }

with test_tabs

test "the first puzzle shows its counts, and gives two stencils" {
  tab = open_tab("/")
  expect tab.texts(css(".pin")) == ["1", "3", "1", "2", "20", "46", "2", "3", "18"]
  expect all_stencils(tab) == "????????? ##.##.#.# ######.##"
  expect tab.is_visible("To warm up, two are given. Find the large one.")
  expect tab.count(css(".tile")) == 729
  expect tab.count(css(".tile.nearly")) == 9 * 6 * 8
}

test "the other warm-ups leave the middle stencil to find, and then the small one" {
  (name, picture, scale) = each(
    ("warmup-2", "##.##.#.# ????????? .###.###.", "middle"),
    ("warmup-3", "######### ##.##.#.# ?????????", "small"),
  )
  tab = open_tab("/?play={name}")
  expect all_stencils(tab) == picture
  expect tab.is_visible("To warm up, two are given. Find the {scale} one.")
}

test "the example in README.md runs as it's shown" {
  tab = open_tab("/?play=gentle-4")
  expect tab.texts(css("h2")) == ["Gentle 4"]
  tab.click(pin("A1"))
  expect tab.is_visible("Strip A1 has 1 piece") and tab.count(css(".cell.lit")) == 3
  for number in [0, 9, 18] { tab.click(css("#cell-{number}.lit")) }
  expect all_stencils(tab) == "#???????? #???????? #????????"
  expect tab.count(css(".tile.sure")) == 1 and tab.count(css(".met[data-strip=A1]")) == 1
  expect tab.is_visible("Your marks leave 1: met")
}

test "a click keeps a cell, another cuts it and a third clears it, and the lace follows" {
  tab = open_tab("/")
  tab.click(cell(0))
  expect tab.count(css(".tile.sure")) == 6 * 8
  expect tab.texts(css(".pin.met")) == ["1", "3"]
  tab.click(cell(0))
  expect tab.count(css(".tile.gone")) == 729 - 8 * 6 * 8
  expect tab.texts(css(".pin.under")) == ["1", "3", "46"]
  tab.click(cell(0))
  expect stencil(tab) == "?????????"
  expect tab.count(css(".pin.pending")) == 9
}

test "a given stencil can't be changed" {
  tab = open_tab("/")
  tab.press_in(cell(9), "x")
  expect stencil(tab, first: 9) == "##.##.#.#"
  expect tab.is_disabled("Undo")
}

test "pointing at a cell picks out its 81 echoes" {
  tab = open_tab("/")
  tab.hover(cell(4))
  expect tiles_in(tab, ".echo.scale-large") == 81
  tab.hover(css("h2"))
  expect tab.count(css(".echo")) == 0
}

test "the keyboard moves round a stencil and marks it" {
  tab = open_tab("/")
  tab.focus(cell(0))
  for key in [
    "k", "down", "x", "down", "enter", "right", "space", "space", "up", "k", "backspace",
  ] {
    tab.press(key)
  }

  expect stencil(tab) == "#?.???#.?"
  expect tab.is_focused(cell(3))
}

test "marks and starting over can be undone and redone" {
  tab = open_tab("/")
  enter(tab, "#.")
  tab.click("Start over")
  expect stencil(tab) == "?????????"
  tab.click("Undo")
  expect stencil(tab) == "#.???????"
  tab.press("ctrl+z")
  expect stencil(tab) == "##???????"
  tab.click("Redo")
  expect stencil(tab) == "#.???????"
  tab.click(cell(8))
  expect tab.is_disabled("Redo")
}

test "only the right stencils solve the puzzle, and then a stray click doesn't spoil it" {
  tab = open_tab("/")
  enter(tab, "#####.###")
  expect not tab.is_visible("Solved")

  // B15 and C19 both run through the lower right cell, which should be cut.
  expect tab.texts(css(".pin.over")) == ["20", "18"]
  tab.click(cell(7))
  expect tab.is_visible("Solved")
  tab.click(cell(7))
  expect tab.count(css(".pin.met")) == 9
}

test "a right click cuts a cell at once" {
  tab = open_tab("/")
  tab.right_click(cell(1))
  expect stencil(tab) == "?.???????"
}

test "tiles, echoes and pins are drawn in their places" {
  tab = open_tab("/?play=gentle-2")

  // The left corners of all three stencils meet in the lace's bottom left tile.
  corner_tile = "-260.0,451.9 -251.4,466.8 -268.6,466.8"
  for number in [4, 13, 22] { tab.click(cell(number)) }
  expect tab.attribute(css(".tile.sure"), "points") == corner_tile
  for number in 9..18 {
    tab.hover(cell(number))
    expect (tab.attribute(css(".echo"), "d") else "").contains(corner_tile) == (number == 13)
  }

  // Keeping the large stencil's top corner in its place moves that tile up 18 rows.
  for number in [4, 0] { tab.click(cell(number)) }
  expect tab.attribute(css(".tile.sure"), "points") == "-80.0,140.2 -71.4,155.1 -88.6,155.1"

  // A1's pin stands to the left of the tip.
  expect tab.attribute(css("[data-shaft=A1]"), "points") == "-35.0,8.7 -5.0,8.7"
  expect tab.attribute(css("[data-strip=A1] circle"), "cx") == "-35"
}

test "a puzzle outside the book has its level beside its title, and one in the book doesn't" {
  set_time_limit(120s)
  tab = open_tab("/")
  for (name, level) in [
    ("lace-3c72b51-A3-A8-A10-B2-B11-B14-B19-C2-C6-C19-C27", "Gentle"),
    (six_pins, "Fiendish"),
    ("lace-4eaa43f", "Tricky"),
    ("lace-4eaa43f-A6-B9-C4-C16-C19", "Trial and error"),
    ("lace-4eaa43f{strips.map(strip => "-{strip.name()}").join("")}", "Tricky"),
    ("fiendish-12", ""),
  ] {
    tab.visit("/?play={name}")
    wait(1s)
    expect tab.texts(css("h2 + .level")).join(", ") == level
  }
}
