import random
import test_tabs { BrowserTab, css, open_tab }
import ./progress { save_progress }
import ./rules/book { entries }
import ./rules/marks { Mark, blank }
import ./rules/stencils { stencils_from }
import ./steps { cell, enter, tiles_in }

with test_tabs

// How a puzzle is announced, how it's styled, and its caption.
fn swatch(tab: BrowserTab, name: Str) -> List<Text> {
  link = "a[href='?play={name}'][data-state]"
  ["aria-label", "data-state"].filter_map(attribute => tab.attribute(css(link), attribute))
    + tab.texts(css("{link} small"))
}

test "a puzzle is new again once its marks are gone, unless its lace was found" {
  tab = open_tab("/?play=warmup-1")
  shelf = open_tab("/?show=book")
  new = swatch(shelf, "warmup-1")
  expect new == ["Warm-up 1, new", "new", ""]
  tab.click(cell(0))
  expect swatch(shelf, "warmup-1") == ["Warm-up 1, begun", "begun", "1 · begun"]
  tab.click("Start over")
  expect swatch(shelf, "warmup-1") == new
  for _ in 0..3 { tab.click(cell(0)) }
  expect swatch(shelf, "warmup-1") == new
  enter(tab, "#####.#.#")
  tab.click("Start over")
  expect swatch(shelf, "warmup-1") == ["Warm-up 1, found", "found", "1 · found"]
}

test "a lace that's been found stays in the book, even if its puzzle is started over" {
  tab = open_tab("/?show=book")
  expect tab.is_visible("0 of 39 laces found")
  tab.click("Warm-up 1, new")
  enter(tab, "#####.#.#")
  tab.click("Start over")
  tab.click("Pattern book")
  expect tab.is_visible("1 of 39 laces found") and tab.is_visible("Warm-up 1, found")

  // Of its 336 pieces, 6 × 6 × 5 + 1 × 6 × 3 point up.
  expect tiles_in(tab, ".keepsake path:first-child") == 198
  expect tiles_in(tab, ".keepsake path:last-child") == 138
}

test "the book shows a saved lace only if it's that puzzle's own" {
  (picture, laces) = each(
    ("#####.#.# ##.##.#.# ######.##", 1),
    ("######### ##.##.#.# ######.##", 0),
    ("......... ......... .........", 0),
  )
  tab = open_tab("/?show=book")
  save_progress(tab, [("warmup-1", Record { found: stencils_from(picture) })])
  tab.reload()
  expect tab.is_visible("{laces} of 39 laces found")
  expect tab.count(css(".keepsake")) == laces
  expect tab.is_visible("Warm-up 1, found") == (laces == 1)
}

test "a puzzle is begun just when its lace isn't found and it has a mark of the player's own" {
  set_time_limit(120s)
  var rng = random.new(1)
  tab = open_tab("/?show=book")
  for marked in 0..27 {
    var records = List<(Text, Record)>()
    var labels = List<Text>()
    for entry in entries {
      // The first warm-up leaves the first stencil to find, and so on.
      is_given = List.filled_by(27, at => entry.chapter == :warmups and at / 9 != entry.number - 1)
      var marks = blank
      for at in 0..27 {
        if at == marked or is_given[at] { marks[at] = Mark.all[rng.below(3)] }
      }

      found = [none, none, some([false; 27]), some(entry.solution())][rng.below(4)]
      records.push((entry.name(), Record { marks, hints: rng.below(2), splits: ["A1"], found }))
      is_marked = marks[marked] != :open and not is_given[marked]
      state = if found == entry.solution() { "found" } else if is_marked { "begun" } else { "new" }
      labels.push("{entry.title()}, {state}")
    }

    save_progress(tab, records)
    expect tab.count(css(labels.map(label => "[aria-label='{label}']").join(", "))) == 39
  }
}
