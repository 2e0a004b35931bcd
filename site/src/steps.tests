// Steps that the page tests share.
import test_tabs { BrowserTab, css }

// Fiendish 12's lace and pins, as a link.
pub const six_pins = "lace-4eaa43f-A6-B9-C2-C4-C16-C19"

pub fn cell(number: Int) -> Text { css("#cell-{number}") }

// A pin's count, which is where it's clicked.
pub fn pin(strip: Str) -> Text { css("[data-strip={strip}] text") }

// A pin's whole head, which is what takes the focus.
pub fn pin_head(strip: Str) -> Text { css("[data-strip={strip}]") }

// Marks open cells, starting at `first`. In the picture, # is kept, . is cut and ? is left alone.
pub fn enter(tab: BrowserTab, picture: Str, first: Int = 0) {
  for at, symbol in picture.replace(" ", "").bytes {
    if symbol != '?' { tab.click(cell(first + at)) }
    if symbol == '.' { tab.click(cell(first + at)) }
  }
}

// Reads a stencil back from the page, in the same notation.
pub fn stencil(tab: BrowserTab, first: Int = 0) -> Text {
  var picture = ""
  for number in first..first + 9 {
    is_kept = tab.count(css("#cell-{number}.kept")) == 1
    is_cut = tab.count(css("#cell-{number}.cut")) == 1
    picture.add(if is_kept { "#" } else if is_cut { "." } else { "?" })
  }

  picture
}

pub fn all_stencils(tab: BrowserTab) -> Text {
  [0, 9, 18].map(first => stencil(tab, first: first)).join(" ")
}

// How many tiles a path draws.
pub fn tiles_in(tab: BrowserTab, selector: Str) -> Int {
  (tab.attribute(css(selector), "d") else "").bytes.count(byte => byte == 'M')
}
