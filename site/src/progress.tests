import json
import random
import test_tabs { BrowserTab, css, open_tab }
import ./rules/marks { Mark, marks_of }
import ./rules/stencils { stencils_from }
import ./steps { cell, enter, pin, stencil }

with test_tabs

// Writes a save in today's form, as another tab might, or someone by hand. A save that stands for
// an older version's is written out in its own test, so that it stays as it is when Record changes.
pub fn save_progress(tab: BrowserTab, records: [(Text, Record)], latest: Str = "warmup-1") {
  progress = Progress { records: Map.of(records, it => it), latest }
  tab.store(:local, "progress", json.encode(progress))
}

fn saved_hints(tab: BrowserTab, name: Str) -> Int? {
  (try json.try_decode<Progress>(try tab.stored(:local, "progress"))).records.get(name)?.hints
}

type Action = hint | click | start_over | reload | change_tabs | hint_elsewhere

test "marks and split counts are still there after a reload" {
  tab = open_tab("/")
  enter(tab, "#?.")
  tab.click(pin("B15"))
  tab.click("Split the 20")
  tab.reload()
  expect stencil(tab) == "#?.??????"
  tab.click(pin("B15"))
  expect tab.is_visible("20 + 0 + 0 + 0 = 20")
}

test "a save that can't be read is treated as a fresh start" {
  tab = open_tab("/")
  damaged = `{"records": {"warmup-1": {"marks": ["kept"]}}}`
  tab.store(:local, "progress", damaged)
  tab.reload()
  tab.click(cell(1))
  expect stencil(tab) == "?#???????"
  expect tab.stored(:local, "progress.unread") == damaged
}

test "the puzzle can be played when nothing can be saved" {
  tab = open_tab("/")
  tab.set_storage_full(true)
  enter(tab, "#.")
  expect stencil(tab) == "#.???????"
}

test "saved marks can't change a given stencil, and the player's own marks are kept" {
  // The middle stencil's upper center cell is given as cut.
  var marks = marks_of(stencils_from("#####.#.# ##.##.#.# ######.##"))
  marks[8] = :open
  marks[11] = each(Mark.kept, Mark.open)
  tab = open_tab("/")
  save_progress(tab, [("warmup-1", Record { marks })])

  // Without a reload, the page hears of it as another tab's save.
  if each(false, true) { tab.reload() }
  expect [stencil(tab), stencil(tab, first: 9)] == ["#####.#.?", "##.##.#.#"]
  for stage in ["Hint", "Show me", "Mark it"] { tab.click(stage) }
  expect tab.is_visible("Solved")
}

test "a save that names a last puzzle that doesn't exist opens the first" {
  tab = open_tab("/")
  save_progress(tab, [("gentle-13", Record {})], latest: "gentle-13")
  tab.reload()
  expect tab.texts(css("h2")) == ["Warm-up 1"]
}

test "Play leads to a puzzle from every screen, whatever the save names as the last" {
  set_time_limit(120s)
  (name, title) = each(
    ("tricky-3", "Tricky 3"),
    ("lace-30e435d", "A handmade lace"),
    ("", "Warm-up 1"),
    ("lace-0000000", "Warm-up 1"),
  )
  tab = open_tab("/?show=book")
  save_progress(tab, [(name, Record {})], latest: name)
  for address in ["/", "/?show=book", "/?show=studio", "/?play=nonsense"] {
    tab.visit(address)
    tab.click("Play")
    expect tab.texts(css("h2")) == [title]
  }
}

test "hints that a save couldn't have had aren't counted" {
  tab = open_tab("/")
  save_progress(tab, [("warmup-1", Record { hints: -5, splits: ["B15", "B15", "Z9"] })])
  tab.click("Hint")
  enter(tab, "#####.#.#")
  expect tab.has_text(css(".solved"), "You found it with 2 hints.")
}

test "a puzzle can be solved whatever count of hints was saved" {
  tab = open_tab("/")
  save_progress(tab, [("warmup-1", Record { hints: Int.max_value(), splits: ["B15"] })])
  tab.click("Hint")
  enter(tab, "#####.#.#")
  expect tab.is_visible("Solved")
}

test "a hint that's asked for again is counted once" {
  tab = open_tab("/?play=gentle-1")
  for step in ["Hint", "Close the hint", "Hint"] { tab.click(step) }
  tab.reload()
  tab.click("Hint")
  expect tab.is_visible("Look at strip B2. It settles a cell by itself.")
  for step in ["Show me", "Mark it", "Hint"] { tab.click(step) }
  expect stencil(tab) == "????????#"
  enter(tab, "##.####.? #...##### #######..")
  expect tab.has_text(css(".solved"), "You found it with 2 hints.")
}

test "a hint is counted just when the marks differ from those of the puzzle's last counted hint" {
  set_time_limit(120s)
  var rng = random.new(each(1, 2))
  tabs = [open_tab("/?play=warmup-1"), open_tab("/?play=warmup-1")]
  elsewhere = open_tab("/?play=gentle-1")

  // An older save doesn't say what its hints were about.
  tabs[0].store(:local, "progress", `{"records": {"warmup-1": {"hints": 3}}}`)
  var count = 3, side = 0
  var counted_at: Text? = none
  for _ in 0..40 {
    tab = tabs[side]
    match if rng.below(4) == 0 { Action.hint } else { Action.all[rng.below(Action.all.size)] } {
      :hint => {
        for step in ["Hint", "Close the hint"] { tab.click(step) }
        if counted_at != stencil(tab) { count += 1 }
        counted_at = stencil(tab)
      }
      // With only one cell in use, the same marks come round again.
      :click => tab.click(cell(0))
      :start_over => if not tab.is_disabled("Start over") { tab.click("Start over") }
      :reload => tab.reload()
      :change_tabs => side = 1 - side
      :hint_elsewhere => for step in [cell(0), "Hint"] { elsewhere.click(step) }
    }

    expect saved_hints(tab, "warmup-1") == count
  }
}

test "an older save keeps its marks, hints, splits and lace, and its next hint is counted" {
  marks = `["kept"` + `,"open"`.repeat(26) + "]"
  lace = json.encode(stencils_from("#####.#.# ##.##.#.# ######.##"))
  record = `{"marks":` + marks + `,"hints":3,"splits":["B15"],"found":` + lace + "}"
  tab = open_tab("/")
  tab.store(:local, "progress", `{"records":{"warmup-1":` + record + `},"latest":"warmup-1"}`)
  tab.visit("/?show=book")
  for step in ["Warm-up 1, found", "Hint"] { tab.click(step) }
  expect stencil(tab) == "#????????"

  // The player has seen the hints and the split, so starting over doesn't forget them.
  tab.click("Start over")
  enter(tab, "#####.#.#")
  expect tab.has_text(css(".solved"), "You found it with 5 hints.")
}
