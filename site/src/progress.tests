import json
import random
import test_tabs { BrowserTab, css, open_tab }
import ./rules/book { entries }
import ./rules/marks { Mark, blank, marks_of }
import ./rules/stencils { stencils_from }
import ./steps { cell, enter, pin, stencil }

with test_tabs

// Writes a save as someone might by hand, with one record in it.
fn save(tab: BrowserTab, name: Str, record: Record) {
  var forged = Progress { latest: name }
  forged.records[name] = record
  tab.store(:local, "progress", json.encode(forged))
}

test "marks and split counts are still there after a reload" {
  tab = open_tab("/")
  enter(tab, "#?.")
  tab.click(pin("B15"))
  tab.click("Split the 20")
  tab.reload()
  expect stencil(tab) == "#?.??????"
  tab.click(pin("B15"))
  expect tab.is_visible("20 + 0 + 0 + 0 = 20")
}

test "two tabs work on one puzzle, and neither undoes the other's marks" {
  first = open_tab("/")
  second = open_tab("/")
  first.click(cell(0))
  first.click("Hint")
  second.click(cell(1))
  expect first.is_disabled("Undo")
  expect first.count(css(".hint")) == 0
  first.click(cell(2))
  expect [stencil(first), stencil(second)] == ["###??????", "###??????"]
}

test "starting over can still be undone after a mark in another tab's puzzle" {
  first = open_tab("/?play=gentle-1")
  second = open_tab("/?play=gentle-2")
  enter(first, "##..")
  first.click("Start over")
  second.click(cell(0))
  first.click("Undo")
  expect stencil(first) == "##..?????"
}

test "another tab's save ends Undo, Redo and a hint just when it changes this tab's marks" {
  set_time_limit(120s)
  first = open_tab("/?play=warmup-1")
  second = open_tab("/?play={each("warmup-1", "gentle-1")}")
  second.press("n")
  second.press("p")
  split = css(".strip-card footer button")
  for target in [split, "Hint", cell(8), "Start over"] {
    for step in [cell(0), cell(1), "Undo", "Hint"] { first.click(step) }
    before = stencil(first)
    second.click(target)
    is_changed = stencil(first) != before
    expect [first.is_disabled("Undo"), first.is_disabled("Redo"), first.count(css(".hint")) == 0]
      == [is_changed; 3]
  }
}

test "a save that can't be read is treated as a fresh start" {
  tab = open_tab("/")
  damaged = `{"records": {"warmup-1": {"marks": ["kept"]}}}`
  tab.store(:local, "progress", damaged)
  tab.reload()
  tab.click(cell(1))
  expect stencil(tab) == "?#???????"
  expect tab.stored(:local, "progress.unread") == damaged
}

test "the puzzle can be played when nothing can be saved" {
  tab = open_tab("/")
  tab.set_storage_full(true)
  enter(tab, "#.")
  expect stencil(tab) == "#.???????"
}

test "saved marks can't change a given stencil, and the player's own marks are kept" {
  // The middle stencil's upper center cell is given as cut.
  var marks = marks_of(stencils_from("#####.#.# ##.##.#.# ######.##"))
  marks[8] = :open
  marks[11] = each(Mark.kept, Mark.open)
  tab = open_tab("/")
  save(tab, "warmup-1", Record { marks })

  // Without a reload, the page hears of it as another tab's save.
  if each(false, true) { tab.reload() }
  expect [stencil(tab), stencil(tab, first: 9)] == ["#####.#.?", "##.##.#.#"]
  for stage in ["Hint", "Show me", "Mark it"] { tab.click(stage) }
  expect tab.is_visible("Solved")
}

test "the book shows a saved lace only if it's that puzzle's own" {
  (picture, laces) = each(
    ("#####.#.# ##.##.#.# ######.##", 1),
    ("######### ##.##.#.# ######.##", 0),
    ("......... ......... .........", 0),
  )
  tab = open_tab("/?show=book")
  save(tab, "warmup-1", Record { found: stencils_from(picture) })
  tab.reload()
  expect tab.is_visible("{laces} of 39 laces found")
  expect tab.count(css(".keepsake")) == laces
  expect tab.is_visible("Warm-up 1, found") == (laces == 1)
}

test "a save that names a last puzzle that doesn't exist opens the first" {
  tab = open_tab("/")
  save(tab, "gentle-13", Record {})
  tab.reload()
  expect tab.texts(css("h2")) == ["Warm-up 1"]
}

test "Play leads to a puzzle from every screen, whatever the save names as the last" {
  set_time_limit(120s)
  (name, title) = each(
    ("tricky-3", "Tricky 3"),
    ("lace-30e435d", "A handmade lace"),
    ("", "Warm-up 1"),
    ("lace-0000000", "Warm-up 1"),
  )
  tab = open_tab("/?show=book")
  save(tab, name, Record {})
  for address in ["/", "/?show=book", "/?show=studio", "/?play=nonsense"] {
    tab.visit(address)
    tab.click("Play")
    expect tab.texts(css("h2")) == [title]
  }
}

test "hints that a save couldn't have had aren't counted" {
  tab = open_tab("/")
  save(tab, "warmup-1", Record { hints: -5, splits: ["B15", "B15", "Z9"] })
  tab.click("Hint")
  enter(tab, "#####.#.#")
  expect tab.has_text(css(".solved"), "You found it with 2 hints.")
}

test "a puzzle can be solved whatever count of hints was saved" {
  tab = open_tab("/")
  save(tab, "warmup-1", Record { hints: Int.max_value(), splits: ["B15"] })
  tab.click("Hint")
  enter(tab, "#####.#.#")
  expect tab.is_visible("Solved")
}

test "a hint that's asked for again is counted once" {
  tab = open_tab("/?play=gentle-1")
  for step in ["Hint", "Close the hint", "Hint"] { tab.click(step) }
  tab.reload()
  tab.click("Hint")
  expect tab.is_visible("Look at strip B2. It settles a cell by itself.")
  for step in ["Show me", "Mark it", "Hint"] { tab.click(step) }
  expect stencil(tab) == "????????#"
  enter(tab, "##.####.? #...##### #######..")
  expect tab.has_text(css(".solved"), "You found it with 2 hints.")
}

type Action = hint | click | start_over | reload | change_tabs | hint_elsewhere

fn saved_hints(tab: BrowserTab, name: Str) -> Int? {
  (try json.try_decode<Progress>(try tab.stored(:local, "progress"))).records.get(name)?.hints
}

test "a hint is counted just when the marks differ from those of the puzzle's last counted hint" {
  set_time_limit(120s)
  var rng = random.new(each(1, 2))
  tabs = [open_tab("/?play=warmup-1"), open_tab("/?play=warmup-1")]
  elsewhere = open_tab("/?play=gentle-1")

  // An older save doesn't say what its hints were about.
  tabs[0].store(:local, "progress", `{"records": {"warmup-1": {"hints": 3}}}`)
  var count = 3, side = 0
  var counted_at: Text? = none
  for _ in 0..40 {
    tab = tabs[side]
    match if rng.below(4) == 0 { Action.hint } else { Action.all[rng.below(Action.all.size)] } {
      :hint => {
        for step in ["Hint", "Close the hint"] { tab.click(step) }
        if counted_at != stencil(tab) { count += 1 }
        counted_at = stencil(tab)
      }
      // With only one cell in use, the same marks come round again.
      :click => tab.click(cell(0))
      :start_over => if not tab.is_disabled("Start over") { tab.click("Start over") }
      :reload => tab.reload()
      :change_tabs => side = 1 - side
      :hint_elsewhere => for step in [cell(0), "Hint"] { elsewhere.click(step) }
    }

    expect saved_hints(tab, "warmup-1") == count
  }
}

test "an older save keeps its marks, hints, splits and lace, and its next hint is counted" {
  marks = `["kept"` + `,"open"`.repeat(26) + "]"
  lace = json.encode(stencils_from("#####.#.# ##.##.#.# ######.##"))
  record = `{"marks":` + marks + `,"hints":3,"splits":["B15"],"found":` + lace + "}"
  tab = open_tab("/")
  tab.store(:local, "progress", `{"records":{"warmup-1":` + record + `},"latest":"warmup-1"}`)
  tab.visit("/?show=book")
  for step in ["Warm-up 1, found", "Hint"] { tab.click(step) }
  expect stencil(tab) == "#????????"

  // The player has seen the hints and the split, so starting over doesn't forget them.
  tab.click("Start over")
  enter(tab, "#####.#.#")
  expect tab.has_text(css(".solved"), "You found it with 5 hints.")
}

test "a puzzle is begun just when its lace isn't found and it has a mark of the player's own" {
  set_time_limit(120s)
  var rng = random.new(1)
  tab = open_tab("/?show=book")
  for marked in 0..27 {
    var forged = Progress {}
    var labels = List<Text>()
    for entry in entries {
      // The first warm-up leaves the first stencil to find, and so on.
      is_given = List.filled_by(27, at => entry.chapter == :warmups and at / 9 != entry.number - 1)
      var marks = blank
      for at in 0..27 {
        if at == marked or is_given[at] { marks[at] = Mark.all[rng.below(3)] }
      }

      found = [none, none, some([false; 27]), some(entry.solution())][rng.below(4)]
      forged.records[entry.name()] = Record { marks, hints: rng.below(2), splits: ["A1"], found }
      is_marked = marks[marked] != :open and not is_given[marked]
      state = if found == entry.solution() { "found" } else if is_marked { "begun" } else { "new" }
      labels.push("{entry.title()}, {state}")
    }

    tab.store(:local, "progress", json.encode(forged))
    expect tab.count(css(labels.map(label => "[aria-label='{label}']").join(", "))) == 39
  }
}
