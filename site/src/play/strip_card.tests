import test_tabs { css, open_tab }
import ../steps { enter, pin, pin_head, tiles_in }

with test_tabs

// In the first puzzle, B15 follows the second band of the large and middle stencils. It follows the
// third band of the small one where that's upright, and its first where it's turned.
test "a strip's count is shown as a sum of products, which follows the marks" {
  tab = open_tab("/")
  tab.click(pin("B15"))
  expect tab.is_visible("Strip B15 has 20 pieces")
  expect tab.is_visible("Your marks leave 0–22: not settled")
  expect tab.texts(css(".factor"))
    == ["0–2", "2", "5", "0–2", "0", "1", "0–1", "2", "1", "0–1", "0", "5"]
  expect tab.texts(css(".product")) == ["0–20", "0", "0–2", "0"]
  expect tab.count(css(".cell.lit")) == 3
  expect tab.count(css("#cell-3.lit, #cell-6.lit, #cell-7.lit")) == 3

  enter(tab, "???#??#")
  expect tab.is_visible("Your marks leave 20–22: not settled")
  enter(tab, "#", first: 7)
  expect tab.is_visible("Your marks leave 22: too many")
  expect tab.texts(css(".product")) == ["20", "0", "2", "0"]
  expect tab.count(css(".flat polygon")) == 29
  expect tab.count(css(".flat .sure")) == 22
}

test "splitting a count tells what each part really adds, for that strip alone" {
  tab = open_tab("/")
  tab.click(pin("B15"))
  enter(tab, "???.???#")
  tab.click("Split the 20")
  expect tab.texts(css(".share")) == ["needs 20", "needs 0", "needs 0", "needs 0"]
  tab.click("Next strip")
  expect tab.count(css(".share")) == 0
  tab.click("Split the 46")
  expect tab.is_visible("45 + 0 + 1 = 46")
}

test "pointing at a part lights its tiles on the lace, until the strip changes" {
  tab = open_tab("/")
  tab.click(pin("B15"))
  tab.hover(css(".parts li:last-child"))
  expect tiles_in(tab, ".spotlight") == 5
  tab.press("n")
  expect tab.count(css(".spotlight")) == 0
}

test "the keyboard can light a part's tiles too" {
  tab = open_tab("/")
  tab.click(pin("B15"))
  tab.press_in("Split the 20", "shift+tab")
  expect tab.count(css(".spotlight")) == 1 and tiles_in(tab, ".spotlight") == 5
}

test "a part isn't left lit by putting its strip away from under the pointer" {
  tab = open_tab("/")
  tab.click(pin("B15"))
  tab.hover(css(".parts li:last-child"))
  tab.press("enter")
  tab.click(pin("B15"))
  expect tab.is_visible("Strip B15 has 20 pieces") and tab.count(css(".spotlight")) == 0
}

test "on every strip, Tab lights what the pointer does, and nothing stays lit" {
  set_time_limit(120s)
  tab = open_tab("/")

  // Twice round the puzzle's nine strips.
  for _ in 0..18 {
    tab.press("n")
    expect tab.count(css(".spotlight")) == 0
    tab.focus("Next strip")
    var by_key = List<Text?>()
    for _ in 0..tab.count(css(".parts li")) {
      tab.press("tab")
      by_key.push(tab.attribute(css(".spotlight"), "d"))
    }

    tab.focus("Next strip")
    expect tab.count(css(".spotlight")) == 0
    tab.hover(css("h2"))
    for at, lit in by_key {
      tab.hover(css(".parts li:nth-child({at + 1})"))
      expect tab.attribute(css(".spotlight"), "d") == lit
    }
  }
}

test "the strips can be browsed in a ring, and put away" {
  tab = open_tab("/")
  tab.click("Look along a strip")
  expect tab.is_visible("Strip A1 has 1 piece")
  tab.click("Previous strip")
  expect tab.is_visible("Strip C19 has 18 pieces")
  expect tab.texts(css(".pin.lit")) == ["18"]
  tab.click(pin("C19"))
  expect tab.is_visible("Look along a strip")
}

test "each factor's picture picks out the cells that the strip crosses" {
  tab = open_tab("/")
  tab.click(pin("B2"))
  expect ["large", "middle", "small"].map(scale => tab.count(css(".scale-{scale} .crossed")))
    == [1, 1, 3]
  expect tab.count(css(".scale-large .crossed.open:nth-child(9)")) == 1
  expect tab.count(css(".scale-small .crossed.cut:nth-child(7)")) == 1
}

test "the card and the pin put each verdict into words" {
  (picture, left, verdict) = each(
    ("???#", "10–22", "not settled"),
    ("???#??#.", "20", "met"),
    ("???#??##", "22", "too many"),
    ("???.", "0–12", "too few"),
  )
  tab = open_tab("/")
  tab.click(pin("B15"))
  enter(tab, picture)
  expect tab.is_visible("Your marks leave {left}: {verdict}")
  expect tab.attribute(pin_head("B15"), "aria-label") == "Strip B15 has 20, {verdict}"
}
