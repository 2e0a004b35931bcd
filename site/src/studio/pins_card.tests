import test_tabs { css, wait }
import ../steps { all_stencils, cell, pin, pin_head }
import ./studio_steps {
  bright_counts, expect_bright, expect_offer, expect_untouched, offer, open_pins, plain,
  save_design, save_pinned, ten,
}

with test_tabs

test "Choose the pins shows the plain link's among all 81, and hides them again" {
  tab = open_pins()
  expect_untouched(tab)
  expect tab.attribute("Choose the pins", "aria-pressed") == "true"
  tab.click("Choose the pins")
  expect tab.count(css(".pin")) == 0 and tab.is_disabled("Undo")
  expect_offer(tab, plain, "Tricky")
}

test "a changed pin makes the link name them all, even when they're the plain link's again" {
  set_time_limit(120s)
  tab = open_pins()
  tab.click(pin("A3"))
  expect_bright(tab, ten)
  expect_offer(tab, "lace-4eaa43f-A6-A14-A22-B12-B15-B27-C2-C5-C7-C10", "Fiendish")
  tab.click("Play it")
  wait(1s)
  expect tab.texts(css("h2, .level")) == ["A hidden lace", "Fiendish"]
  expect tab.count(css(".pin")) == 10
  for name in ten.words() { expect tab.is_visible(pin(name)) }
  tab.back()
  tab.click(pin("A3"))
  expect_offer(tab, "lace-4eaa43f-A3-A6-A14-A22-B12-B15-B27-C2-C5-C7-C10", "Tricky")
  expect tab.is_visible("You’ve chosen 11 pins.")
}

test "the keyboard changes a pin, and each change is one step of Undo" {
  set_time_limit(120s)
  tab = open_pins()
  without_a6 = "lace-4eaa43f-A3-A14-A22-B12-B15-B27-C2-C5-C7-C10"
  tab.click(pin("A6"))
  expect_offer(tab, without_a6, "Trial and error")
  tab.press_in(pin_head("B9"), each("enter", "space"))
  expect_offer(tab, "lace-4eaa43f-A3-A14-A22-B9-B12-B15-B27-C2-C5-C7-C10", "Fiendish")
  tab.click("Undo")
  expect_bright(tab, "A3 A14 A22 B12 B15 B27 C2 C5 C7 C10")
  expect_offer(tab, without_a6, "Trial and error")
  tab.click("Undo")
  expect_untouched(tab)
}

test "the designer's pins stay on their strips through a cut, a reload and Shuffle" {
  set_time_limit(120s)
  tab = open_pins()
  tab.click(pin("A3"))
  tab.click(cell(8))
  expect_bright(tab, ten)
  expect bright_counts(tab) == "8 4 18 4 4 24 2 6 6 9"
  name = "lace-32e013f-A6-A14-A22-B12-B15-B27-C2-C5-C7-C10"
  expect_offer(tab, name, "Fiendish")
  tab.reload()
  expect tab.is_visible("You’ve chosen 10 pins.") and tab.count(css(".pin")) == 0
  expect_offer(tab, name, "Fiendish")
  for step in ["Shuffle", "Choose the pins"] { tab.click(step) }
  expect all_stencils(tab) != "#.#.##.#. ##.#####. #.######."
  expect_bright(tab, ten)
}

test "a lace with a twin has no pins of the page's, and keeps the designer's" {
  tab = open_pins()
  save_design(tab, "######### ######### ##.###.##")
  expect_bright(tab, "")
  tab.click(pin("B9"))
  wait(1s)
  expect_bright(tab, "B9")
  expect tab.is_visible("You’ve chosen 1 pin.") and tab.is_visible("This lace has a twin")
  expect offer(tab) == (none, false)
}

test "Let the page choose makes the link plain again, as one step of Undo" {
  set_time_limit(120s)
  tab = open_pins()
  tab.click(pin("A3"))
  tab.click("Let the page choose")
  expect_untouched(tab)
  expect tab.is_focused("Choose the pins")
  tab.click("Undo")
  expect_bright(tab, ten)
  expect_offer(tab, "lace-4eaa43f-A6-A14-A22-B12-B15-B27-C2-C5-C7-C10", "Fiendish")
  tab.click("Redo")
  expect_offer(tab, plain, "Tricky")
}

test "the last pin can be taken off, and the page can be left to choose while the pins are hidden" {
  tab = open_pins()
  save_pinned(tab, "{plain}-B9")
  for step in [pin("B9"), "Choose the pins"] { tab.click(step) }
  tab.reload()
  wait(1s)
  expect tab.is_visible("You’ve chosen 0 pins.") and offer(tab) == (none, false)
  tab.click("Let the page choose")
  expect_offer(tab, plain, "Tricky")
}
