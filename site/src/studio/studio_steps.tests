// Steps that the studio's page tests share.
import json
import test_tabs { BrowserTab, css, open_tab, wait }
import ../rules/link { Link }
import ../rules/stencils { stencils_from }
import ../steps { all_stencils, pin }

const warning = "This puzzle has one answer, but takes trial and error."
pub const too_few = "Other stencils fit your pins too, so there’s no link. Put on more pins."

// The lace that `open_pins` opens, its plain link's pins, and those without A3.
pub const plain = "lace-4eaa43f"
const eleven = "A3 A6 A14 A22 B12 B15 B27 C2 C5 C7 C10"
pub const ten = "A6 A14 A22 B12 B15 B27 C2 C5 C7 C10"

// Saves a lace with no pins of its own, as another tab might.
pub fn save_design(tab: BrowserTab, picture: Str) {
  tab.store(:local, "design", "\{\"stencils\": {json.encode(stencils_from(picture))}}")
}

// Saves the lace and the pins of a link, as another tab might.
pub fn save_pinned(tab: BrowserTab, name: Str) {
  Link { stencils, pins } = Link.read(name) else panic("it's well formed")
  text = "\{\"stencils\": {json.encode(stencils)}, \"chosen\": {json.encode(pins)}}"
  tab.store(:local, "design", text)
}

// Opens the studio at the `plain` lace, with its pins showing.
pub fn open_pins() -> BrowserTab {
  tab = open_tab("/?show=studio")
  save_design(tab, "#.#.##.## ##.#####. #.######.")
  tab.click("Choose the pins")
  wait(1s)
  tab
}

// The link that's offered, if any, and whether there's a warning.
pub fn offer(tab: BrowserTab) -> (Text?, Bool) {
  play = css("a", text: "Play it")
  link = if tab.count(play) > 0 { tab.attribute(play, "href") } else { none }
  can_copy = tab.is_visible("Copy the link") and not tab.is_disabled("Copy the link")
  expect can_copy == (link is not none)
  (link, tab.is_visible(warning))
}

// Waits for the verdict, and checks its link, its level and its warning.
pub fn expect_offer(tab: BrowserTab, name: Str, level: Str) {
  wait(1s)
  expect offer(tab) == (some("?play={name}"), level == "Trial and error")
  expect tab.texts(css(".level")) == [level]
}

// Checks that just these pins are bright, and that a screen reader is told the same.
pub fn expect_bright(tab: BrowserTab, pins: Str) {
  names = pins.words().list()
  expect tab.count(css(".pin.on")) == names.size
  expect tab.count(css(".pin.off[aria-checked=false]")) == 81 - names.size
  if names.is_empty() { return }
  selector = names.map(name => ".on[data-strip={name}][aria-checked=true]").join(", ")
  expect tab.count(css(selector)) == names.size
}

pub fn bright_counts(tab: BrowserTab) -> Text { tab.texts(css(".pin.on")).join(" ") }

// Checks that all is as `open_pins` left it.
pub fn expect_untouched(tab: BrowserTab) {
  expect_offer(tab, plain, "Tricky")
  expect_bright(tab, eleven)
  expect bright_counts(tab) == "4 8 4 20 4 4 24 2 6 6 9" and tab.texts(pin("B9")) == ["12"]
  expect all_stencils(tab) == "#.#.##.## ##.#####. #.######."
  expect tab.is_visible("The page chooses the pins until you change one.")
  expect not tab.is_visible("Let the page choose")
}
