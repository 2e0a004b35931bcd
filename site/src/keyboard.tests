import test_tabs { css, open_tab }
import ./steps { cell, stencil }

with test_tabs

test "shortcuts work before anything has been clicked" {
  tab = open_tab("/")
  tab.press("n")
  expect tab.is_visible("Strip A1 has 1 piece")
}

test "shortcuts work after reading about them" {
  tab = open_tab("/")
  tab.click("How to play")
  tab.click("Close")
  tab.press("n")
  expect tab.is_visible("Strip A1 has 1 piece")
}

test "shortcuts work wherever Tab takes the focus" {
  set_time_limit(120s)
  tab = open_tab("/")
  tab.press("n")
  for _ in 0..26 {
    for key in ["tab", "n"] { tab.press(key) }
    expect tab.is_visible("Strip A2 has 3 pieces")
    tab.press("p")
  }
}

test "on each screen with Undo, its keys work wherever the focus is" {
  set_time_limit(120s)
  tab = open_tab(each("/?play=fiendish-12", "/?show=studio"))
  before = stencil(tab)
  tab.click(cell(0))
  after = stencil(tab)

  // The focus starts on a button that has just been disabled.
  tab.click("Undo")
  for _ in 0..20 {
    tab.press("ctrl+shift+z")
    expect stencil(tab) == after
    tab.press("ctrl+z")
    expect stencil(tab) == before
    tab.press("tab")
  }
}

test "the studio's keys change no design from the book, and work as soon as it's back" {
  tab = open_tab("/?show=studio")
  for step in [cell(0), cell(1), "Pattern book"] { tab.click(step) }
  tab.press("ctrl+z")
  tab.click("Studio")
  expect stencil(tab) == "..#######" and tab.is_focused("Studio")
  tab.press("ctrl+z")
  expect stencil(tab) == ".########"

  // After Back, nothing has the focus.
  tab.click("Play")
  tab.back()
  tab.press("ctrl+z")
  expect stencil(tab) == "#########"
}

test "a key that's pressed on one screen does nothing on the next, which hears its own" {
  tab = open_tab("/?play=gentle-1")
  tab.click(cell(0))
  tab.click(each("Pattern book", "Studio"))
  for key in ["ctrl+z", "n", "h"] { tab.press(key) }
  tab.click("Play")
  expect stencil(tab) == "#????????" and tab.count(css(".hint, .pin.lit")) == 0
  for key in ["n", "n"] { tab.press(key) }
  expect tab.has_text(css(".strip-card h3"), "Strip A8 has")
}
