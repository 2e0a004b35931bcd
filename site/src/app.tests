import test_tabs { BrowserTab, css, open_blank_tab, open_tab, wait }
import ./rules/lace_code
import ./rules/stencils { stencils_from }
import ./steps { cell, enter, pin, six_pins, stencil, tiles_in }

with test_tabs

test "each puzzle keeps its own marks, and takes nothing over from the last" {
  tab = open_tab("/")
  tab.click(cell(0))
  tab.click("Hint")
  tab.click("Pattern book")
  tab.click("Fiendish 2, new")
  expect tab.texts(css(".pin")) == ["9", "15", "0", "9", "36", "18"]
  expect stencil(tab) == "?????????"
  expect tab.is_disabled("Undo") and tab.count(css(".hint, .pin.lit")) == 0
  tab.back()
  tab.click("Warm-up 1, begun")
  expect stencil(tab) == "#????????"
}

test "Play goes back to the puzzle that was open, and a new visit to the one last worked on" {
  tab = open_tab("/?play=tricky-3")
  tab.click("Pattern book")
  tab.click("Play")
  expect tab.texts(css("h2")) == ["Tricky 3"]
  tab.click(cell(0))
  expect open_tab("/").texts(css("h2")) == ["Tricky 3"]
}

test "a link to no puzzle says so, and offers a way on" {
  tab = open_tab("/?play={each("gentle-13", "", "nonsense")}")
  expect tab.is_visible("That link doesn’t lead to a puzzle")
  tab.click("Play")
  expect tab.texts(css("h2")) == ["Warm-up 1"]
}

test "a puzzle from the foot of the book opens at the top of the page" {
  tab = open_tab("/?show=book")
  tab.resize(390, 600)
  tab.click("Fiendish 12, new")
  expect tab.bounding_box(css(".masthead")).y == 0.0
}

test "clicking about at random breaks nothing" {
  set_time_limit(120s)
  open_tab(each("/", "/?play=fiendish-3", "/?show=studio")).run_random_steps(60)
}

test "every screen fits a small phone" {
  set_time_limit(120s)
  tab = open_tab("/?play=gentle-1")
  tab.resize(360, 640)
  tab.click(pin("B14"))
  tab.click("Split the 8")
  expect not tab.overflows_horizontally(css(".strip-card"))
  for link in ["Play", "Pattern book", "Studio", "How to play"] {
    tab.click(link)
    expect not tab.overflows_horizontally(css("html"))
  }
}

// The page doesn't slide sideways, and the top row's four links are whole and easy to tap.
fn expect_to_fit(tab: BrowserTab, width: Int) {
  expect not tab.overflows_horizontally(css("html"))
  expect not tab.overflows_horizontally(css("nav, nav > *"))
  expect tab.texts(css("nav > *")) == ["Play", "Pattern book", "Studio", "How to play"]
  links = tab.bounding_boxes(css("nav > *"))
  for at, link in links {
    expect link.x >= 0.0 and link.x + link.width <= F64(width)
    expect min(link.width, link.height) >= if width <= 400 { 44.0 } else { 32.0 }
    for other in links[..at] { expect not link.overlaps(other) }
  }
}

test "the top row fits a small touch screen" {
  set_time_limit(120s)
  width = each(320, 360)
  tab = open_blank_tab()
  tab.add_touch_screen()
  tab.resize(width, 640)
  for address in ["/?play=gentle-1", "/?play=lace-4eaa43f", "/?show=book", "/?show=studio"] {
    tab.visit(address)
    expect_to_fit(tab, width)
  }
}

// These include both sides of each width at which the layout changes.
const widths = [320, 352, 353, 360, 390, 416, 417, 512, 513, 832, 833, 1280]

fn expect_to_fit_at_every_width(tab: BrowserTab) {
  for width in widths {
    tab.resize(width, 640)
    expect_to_fit(tab, width)
    expect not tab.overflows_horizontally(css("main, .panel, .parts, dialog"))
  }
}

test "from 320 pixels up, with touch or without, every screen and its fullest cards fit" {
  set_time_limit(240s)
  tab = open_blank_tab()
  if each(true, false) { tab.add_touch_screen() }
  tab.visit("/?play=lace-30e435d-A14-A18-A27-B27-C27")
  wait(1s)
  expect_to_fit_at_every_width(tab)
  for step in ["Hint", "Show me", "Split the 27"] { tab.click(step) }
  expect_to_fit_at_every_width(tab)
  tab.click(cell(0))

  tab.visit("/?play=warmup-1")
  enter(tab, "#####.#.#")
  expect_to_fit_at_every_width(tab)

  for step in ["Pattern book", "Studio", "Choose the pins", pin("A3"), "How to play", "Keyboard"] {
    tab.click(step)
    wait(1s)
    expect_to_fit_at_every_width(tab)
  }
}

test "on a phone, a hint is brought into view" {
  tab = open_tab("/")
  tab.resize(360, 560)
  tab.click("Hint")
  wait(1s)
  card = tab.bounding_box(css(".hint"))
  expect card.y + card.height < 561.0
}

// Drawing takes most of this test's time, so rules/challenge.tests times these links more closely.
test "a link to a lace of one piece opens with its pins, and the front page resumes it" {
  set_time_limit(30s)
  (name, pins, ones) =
    each(("lace-506d4a3", 41, "A5 B25"), ("lace-6a67ca3", 43, "B25"), ("lace-4033ca3", 37, "B24"))
  strips = ones.words().list()
  tab = open_tab("/?play={name}")
  counts = tab.texts(css(".pin"))
  expect counts.size == pins and counts.count(count => count == "0") == pins - strips.size
  for strip in strips { expect tab.texts(pin(strip)) == ["1"] }
  tab.click(cell(0))
  tab.visit("/")
  tab.reload()
  expect tab.texts(css(".pin")) == counts and stencil(tab) == "#????????"
}

test "a link in capitals shares its marks with the one that the studio writes" {
  tab = open_tab("/?play=lace-30e435d")
  tab.click(cell(0))
  tab.visit("/?play=lace-30E435D")
  expect stencil(tab) == "#????????"
  tab.click(cell(9))
  tab.visit("/?play=lace-30e435d")
  expect [stencil(tab), stencil(tab, first: 9)] == ["#????????", "#????????"]
}

test "every spelling of a link with pins shares its marks, and no other puzzle does" {
  set_time_limit(120s)
  tab = open_tab("/?play=lace-4EAA43F-c19-C16-b9-A6-C4-c2")
  expect tab.texts(css(".pin")) == ["8", "12", "2", "6", "4", "20"]
  tab.click(cell(0))
  for address in ["/?play={six_pins}", "/"] {
    tab.visit(address)
    expect stencil(tab) == "#????????" and tab.count(css(".pin")) == 6
  }

  for (name, pins) in [("fiendish-12", 6), ("lace-4eaa43f", 11), ("{six_pins}-A14", 7)] {
    tab.visit("/?play={name}")
    expect tab.count(css(".cell.open")) == 27 and tab.count(css(".pin")) == pins
  }
}

test "a link with bad pins is refused like any other" {
  name = each("lace-4eaa43f-A6-B9-C2-C4-C16", "{six_pins}-c19", "{six_pins}-", "gentle-1-A3")
  expect open_tab("/?play={name}").is_visible("That link doesn’t lead to a puzzle")
}

test "a link can't be made by hand for stencils that break the rules" {
  broken = stencils_from(each("######### ......... #########", "######### ######### ##.###.##"))
  expect open_tab("/?play={lace_code.encode(broken)}")
    .is_visible("That link doesn’t lead to a puzzle")
}
