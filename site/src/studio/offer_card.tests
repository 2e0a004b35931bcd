import test_tabs { css, open_tab, wait }
import ../steps { cell, enter, six_pins, stencil }
import ./studio_steps {
  expect_bright, expect_offer, offer, open_pins, save_design, save_pinned, too_few,
}

with test_tabs

test "a friend who opens the link gets a puzzle whose answer is the design" {
  tab = open_tab("/?show=studio")
  tab.click(cell(4))
  wait(1s)
  tab.click("Copy the link")
  link = tab.copied() else ""
  (start, query) = link.cut('?')
  expect start.starts_with("http")
  friend = open_tab("/?{query else ""}", browser: "phone")
  expect friend.count(css(".cell.open")) == 27
  enter(friend, "####.#### .###.###. ##.##.#.#")
  expect friend.is_visible("Solved")
}

// The page runs as JavaScript, and scrambling this lace takes a product that's over 2^53.
test "the page reads and writes the link to the lace with every cell kept" {
  tab = open_tab("/?play=lace-30e435d")
  enter(tab, "######### ######### #########")
  expect tab.is_visible("Solved")

  tab.click("Studio")
  for number in [9, 13, 17, 20, 23, 25] { tab.click(cell(number)) }
  wait(1s)
  tab.click("Copy the link")
  expect (tab.copied() else "").ends_with("?play=lace-30e435d")
}

test "a design's level is beside its link, which stays plain" {
  tab = open_tab("/?show=studio")
  for (picture, name, level) in [
    ("#.#.##.## ##.#####. #.######.", "lace-4eaa43f", "Tricky"),
    ("######### ######### #########", "lace-30e435d", "Gentle"),
    ("..##..##. ######..# .#.######", "lace-5788be4", "Trial and error"),
  ] {
    save_design(tab, picture)
    expect tab.count(css(".level")) == 0
    expect_offer(tab, name, level)
  }
}

test "only a design that takes trial and error has the warning" {
  (picture, has_link, has_warning) = each(
    ("#........ #........ #........", true, false),
    ("#........ ..#...... ..#......", true, true),
    ("######### ######### ##.###.##", false, false),
  )
  tab = open_tab("/?show=studio")
  expect_offer(tab, "lace-50a9d5d", "Fiendish")

  // A warning mustn't be left over from the design before.
  for shown in ["..##..##. ######..# .#.######", picture] {
    save_design(tab, shown)
    wait(1s)
  }

  (link, is_warned) = offer(tab)
  expect (link is not none) == has_link and is_warned == has_warning
  expect tab.is_visible("This lace has a twin") != has_link
}

test "four full strips get a link with no warning" {
  tab = open_tab("/?show=studio")
  save_pinned(tab, "lace-30e435d-A18-A27-B27-C27")
  expect_offer(tab, "lace-30e435d-A18-A27-B27-C27", "Fiendish")
}

test "a lace with a twin isn't offered as a puzzle, and the cells in doubt are outlined" {
  tab = open_tab("/?show=studio")
  expect_offer(tab, "lace-50a9d5d", "Fiendish")
  for number in [23, 24, 25] { tab.click(cell(number)) }
  expect stencil(tab, first: 18) == "##.###.##"
  expect tab.is_visible("This lace has a twin") and not tab.is_visible("Play it")
  expect tab.count(css(".cell.lit")) == 4
  expect tab.count(css("#cell-20.lit, #cell-24.lit")) == 2
}

test "pins that other stencils also fit get no link and no level, and nor do no pins at all" {
  tab = open_tab("/?show=studio")
  save_pinned(tab, each("lace-4eaa43f-A6-B9-C2-C4-C16", "lace-4eaa43f"))
  wait(1s)
  expect offer(tab) == (none, false) and tab.count(css(".level")) == 0
  expect tab.is_visible(too_few) and not tab.is_visible("Checking…")
}

test "a cut that lets other stencils fit the designer's pins takes the link away, and not the pins" {
  tab = open_pins()
  save_pinned(tab, six_pins)
  tab.click(cell(0))
  wait(1s)
  expect offer(tab) == (none, false) and tab.is_visible(too_few)
  expect_bright(tab, "A6 B9 C2 C4 C16 C19")
  tab.click("Undo")
  expect_offer(tab, six_pins, "Fiendish")
}
