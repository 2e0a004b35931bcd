import test_tabs { css, open_tab }
import ../steps { all_stencils, cell, pin, stencil }
import ./studio_steps { expect_offer, expect_untouched, open_pins, plain, ten }

with test_tabs

test "a design's lace and its size follow each click, and outlast a reload" {
  tab = open_tab("/?show=studio")
  for number in [2, 9] { tab.click(cell(number)) }
  tab.reload()
  expect tab.has_text(css("main"), "This lace has 8 × 7 × 6 = 336 pieces.")
  expect tab.count(css(".tile.sure")) == 336
}

test "a stencil's last cell can't be cut" {
  tab = open_tab("/?show=studio")
  for number in 0..9 { tab.click(cell(number)) }
  expect stencil(tab) == "........#"
  expect tab.is_visible("A stencil has to keep at least one cell.")
}

test "K and X keep and cut a cell, and a key that changes nothing isn't a step of Undo" {
  tab = open_tab("/?show=studio")
  tab.focus(cell(0))
  for (key, picture, can_undo) in [
    ("backspace", "#########", false),
    ("x", ".########", true),
    ("x", ".########", true),
    ("backspace", ".########", true),
    ("k", "#########", true),
    ("h", "#########", true),
    ("ctrl+z", ".########", true),
    ("ctrl+z", "#########", false),
  ] {
    tab.press(key)
    expect all_stencils(tab) == "{picture} .###.###. ##.##.#.#"
      and tab.is_enabled("Undo") == can_undo
    expect tab.count(css(".hint")) == 0
  }
}

test "Ctrl+Z and Ctrl+Shift+Z undo and redo, except while How to play is open" {
  set_time_limit(120s)
  tab = open_pins()
  pins = ten.replace(" ", "-")
  for step in [pin("A3"), cell(8)] { tab.click(step) }
  expect_offer(tab, "lace-32e013f-{pins}", "Fiendish")
  tab.press("ctrl+z")
  expect_offer(tab, "{plain}-{pins}", "Fiendish")
  tab.press("ctrl+z")
  expect_untouched(tab)
  tab.press("ctrl+shift+z")
  expect_offer(tab, "{plain}-{pins}", "Fiendish")

  tab.click("How to play")
  for key in ["ctrl+z", "ctrl+shift+z"] {
    tab.press(key)
    expect tab.count(css(".pin.on")) == 10 and tab.count(css("#cell-8.kept")) == 1
  }

  tab.click("Close")
  tab.press("ctrl+z")
  expect_untouched(tab)
}
