import test_tabs { BrowserTab, css, open_tab, wait }
import ./progress { Record, save_progress }
import ./rules/book { entries }
import ./rules/lace_code
import ./steps { cell }

with test_tabs

// Deals from the book, and returns the name that the puzzle opens under.
fn deal_from_book(tab: BrowserTab, level: Str) -> Text {
  tab.click("Pattern book")
  tab.click("Deal a new {level} puzzle")
  expect tab.is_visible("Dealing a {level} puzzle…")
  wait(1m)
  tab.address().strip_prefix("/?play=") else panic("a puzzle has opened")
}

// Each pin's name and count.
fn pins_in(tab: BrowserTab) -> List<Text> {
  counts = tab.texts(css(".pin"))
  List.filled_by(counts.size, at => {
    name = tab.attribute(css("g.pin:nth-of-type({at + 1})"), "data-strip") else panic("it's a pin")
    "{name}={counts[at]}"
  })
}

test "a dealt puzzle opens at its own link, and neither reloading nor Back deals again" {
  tab = open_tab("/?show=book")
  name = deal_from_book(tab, "Tricky")
  pins = pins_in(tab)
  tab.reload()
  wait(1m)
  expect tab.address() == "/?play={name}" and pins_in(tab) == pins
  tab.back()
  wait(1m)
  expect tab.address() == "/?show=book" and not tab.is_visible("Cancel")
  tab.forward()
  expect tab.address() == "/?play={name}" and pins_in(tab) == pins
}

test "cancelling or going elsewhere drops a deal for good" {
  set_time_limit(120s)
  tab = open_tab("/?show=studio")
  tab.click("Pattern book")
  tab.click("Deal a new Fiendish puzzle")
  (step, address) = each(
    ("Cancel", "/?show=book"),
    ("Studio", "/?show=studio"),
    ("Gentle 3, new", "/?play=gentle-3"),
    ("Back", "/?show=studio"),
  )
  if step == "Back" { tab.back() } else { tab.click(step) }
  wait(1m)
  expect tab.address() == address
  tab.click("Pattern book")
  wait(1m)
  expect tab.address() == "/?show=book" and not tab.is_visible("Dealing a Fiendish puzzle…")
}

test "asking for another level during a deal gives just that level" {
  tab = open_tab("/?show=book")
  for level in ["Fiendish", "Gentle"] { tab.click("Deal a new {level} puzzle") }
  wait(1m)
  expect tab.texts(css(".level")) == ["Gentle"]
  tab.back()
  expect tab.address() == "/?show=book"
}

// A test's random numbers are the same on every run, so this lace is the first to come up.
test "a lace isn't dealt if it has progress, even progress that was saved during the deal" {
  first = "lace-1aa162d"
  has_progress = each(false, true)
  tab = open_tab("/?show=book")
  tab.click("Deal a new Gentle puzzle")
  if has_progress { save_progress(tab, [(first, Record { hints: 1 })]) }
  wait(1m)
  expect tab.texts(css(".level")) == ["Gentle"]
  expect tab.address().contains(first) != has_progress
}

test "sixty deals all differ, and each link shows a friend the same pins and level" {
  set_time_limit(10m)
  var laces = Set.of(entries.map(entry => lace_code.encode(entry.solution())))
  tab = open_tab("/?show=book")
  friend = open_tab("/?show=book", browser: "phone")
  for level in ["Gentle", "Tricky", "Fiendish"] {
    for _ in 0..20 {
      name = deal_from_book(tab, level)
      tab.click(cell(0))
      expect not laces.has(name[..12])
      laces.add(name[..12])

      friend.visit("/?play={name}")
      wait(1s)
      expect friend.texts(css(".level")) == [level] and friend.count(css(".cell.open")) == 27
      expect pins_in(friend) == pins_in(tab)
    }
  }
}
