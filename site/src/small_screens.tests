import test_tabs { BrowserTab, css, open_blank_tab, open_tab, wait }
import ./steps { cell, enter, pin }

with test_tabs

// These include both sides of each width at which the layout changes.
const widths = [320, 352, 353, 360, 390, 416, 417, 512, 513, 832, 833, 1280]

// Nothing slides sideways, and the top row's four links are whole and easy to tap.
fn expect_to_fit(tab: BrowserTab, width: Int) {
  expect not tab.overflows_horizontally(css("html"))
  expect not tab.overflows_horizontally(css("nav, nav > *, main, .panel, .parts, dialog"))
  expect tab.texts(css("nav > *")) == ["Play", "Pattern book", "Studio", "How to play"]
  links = tab.bounding_boxes(css("nav > *"))
  for at, link in links {
    expect link.x >= 0.0 and link.x + link.width <= F64(width)
    expect min(link.width, link.height) >= if width <= 400 { 44.0 } else { 32.0 }
    for other in links[..at] { expect not link.overlaps(other) }
  }
}

fn expect_to_fit_at_every_width(tab: BrowserTab) {
  for width in widths {
    tab.resize(width, 640)
    expect_to_fit(tab, width)
  }
}

test "from 320 pixels up, with touch or without, every screen and its fullest cards fit" {
  set_time_limit(6m)
  tab = open_blank_tab()
  if each(true, false) { tab.add_touch_screen() }

  // A phone is narrow from the start, and isn't just resized.
  for width in [320, 360] {
    tab.resize(width, 640)
    for address in ["/?show=book", "/?show=studio", "/?play=lace-4eaa43f", "/?play=gentle-1"] {
      tab.visit(address)
      expect_to_fit(tab, width)
    }
  }

  for step in [pin("B14"), "Split the 8"] { tab.click(step) }
  expect_to_fit_at_every_width(tab)

  tab.visit("/?play=lace-30e435d-A14-A18-A27-B27-C27")
  wait(1s)
  expect_to_fit_at_every_width(tab)
  for step in ["Hint", "Show me", "Split the 27"] { tab.click(step) }
  expect_to_fit_at_every_width(tab)
  tab.click(cell(0))

  tab.visit("/?play=warmup-1")
  enter(tab, "#####.#.#")
  expect_to_fit_at_every_width(tab)

  for step in ["Pattern book", "Studio", "Choose the pins", pin("A3"), "How to play", "Keyboard"] {
    tab.click(step)
    wait(1s)
    expect_to_fit_at_every_width(tab)
  }
}

test "on a phone, a hint is brought into view" {
  tab = open_tab("/")
  tab.resize(360, 560)
  tab.click("Hint")
  wait(1s)
  card = tab.bounding_box(css(".hint"))
  expect card.y + card.height < 561.0
}

test "a puzzle from the foot of the book opens at the top of the page" {
  tab = open_tab("/?show=book")
  tab.resize(390, 600)
  tab.click("Fiendish 12, new")
  expect tab.bounding_box(css(".masthead")).y == 0.0
}
