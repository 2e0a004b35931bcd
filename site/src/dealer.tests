import test_tabs { BrowserTab, css, open_tab, wait }

with test_tabs

// Deals from the book, and returns the name that the puzzle opens under.
fn deal_from_book(tab: BrowserTab, level: Str) -> Text {
  tab.click("Pattern book")
  tab.click("Deal a new {level} puzzle")
  expect tab.is_visible("Dealing a {level} puzzle…")
  wait(1m)
  tab.address().strip_prefix("/?play=") else panic("a puzzle has opened")
}

fn pins_in(tab: BrowserTab) -> List<Text> { tab.texts(css(".pin")) }

test "a dealt puzzle opens at its own link, and neither reloading nor Back deals again" {
  tab = open_tab("/?show=book")
  name = deal_from_book(tab, "Tricky")
  pins = pins_in(tab)
  tab.reload()
  wait(1m)
  expect tab.address() == "/?play={name}" and pins_in(tab) == pins
  tab.back()
  wait(1m)
  expect tab.address() == "/?show=book" and not tab.is_visible("Cancel")
  tab.forward()
  expect tab.address() == "/?play={name}" and pins_in(tab) == pins
}

test "cancelling or going elsewhere drops a deal for good" {
  set_time_limit(120s)
  tab = open_tab("/?show=studio")
  tab.click("Pattern book")
  tab.click("Deal a new Fiendish puzzle")
  (step, address) = each(
    ("Cancel", "/?show=book"),
    ("Studio", "/?show=studio"),
    ("Gentle 3, new", "/?play=gentle-3"),
    ("Back", "/?show=studio"),
  )
  if step == "Back" { tab.back() } else { tab.click(step) }
  wait(1m)
  expect tab.address() == address
  tab.click("Pattern book")
  wait(1m)
  expect tab.address() == "/?show=book" and not tab.is_visible("Dealing a Fiendish puzzle…")
}

test "asking for another level during a deal gives just that level" {
  tab = open_tab("/?show=book")
  for level in ["Fiendish", "Gentle"] { tab.click("Deal a new {level} puzzle") }
  wait(1m)
  expect tab.texts(css(".level")) == ["Gentle"]
  tab.back()
  expect tab.address() == "/?show=book"
}

// A test's random numbers are the same on every run, so this lace is the first to come up.
test "a lace isn't dealt if it has progress, even progress that was saved during the deal" {
  first = "lace-1aa162d"
  has_progress = each(false, true)
  tab = open_tab("/?show=book")
  tab.click("Deal a new Gentle puzzle")
  if has_progress {
    tab.store(:local, "progress", `{"records": {"` + first + `": {"hints": 1}}}`)
  }

  wait(1m)
  expect tab.texts(css(".level")) == ["Gentle"]
  expect tab.address().contains(first) != has_progress
}
