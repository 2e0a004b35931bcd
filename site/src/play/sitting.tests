import random { Rng }
import test_tabs { css, open_tab }
import ../progress { Record, save_progress }
import ../steps { cell, enter, stencil }

with test_tabs

type Action = keep(Cell) | cut(Cell) | clear(Cell) | undo | redo | start_over | take_hint | reload

// The first warm-up, in which the large stencil is the one to find.
const answer = "#####.#.#"
const given = ["##.##.#.#", "######.##"]

// What one tab can undo and redo.
data Memory { past: List<Text> = [], future: List<Text> = [] }

table symbol(mark: Mark) -> Str {
  :kept => "#"
  :cut  => "."
  :open => "?"
}

fn marked(picture: Str, number: Int, mark: Mark) -> Text {
  if number >= 9 or picture == answer { return picture }
  "{picture[..number]}{symbol(mark)}{picture[number + 1..]}"
}

// Most of the cells are in the large stencil, and the rest are given.
fn random_action(edit rng: Rng) -> Action {
  number = rng.below(12)
  match rng.below(12) {
    0 => :keep(number)
    1 => :cut(number)
    2 => :clear(number)
    3 | 4 => :undo
    5 => :redo
    6 => if rng.below(2) == 0 { :start_over } else { :reload }
    else => :take_hint
  }
}

test "two tabs work on one puzzle, and neither undoes the other's marks" {
  first = open_tab("/")
  second = open_tab("/")
  first.click(cell(0))
  first.click("Hint")
  second.click(cell(1))
  expect first.is_disabled("Undo")
  expect first.count(css(".hint")) == 0
  first.click(cell(2))
  expect [stencil(first), stencil(second)] == ["###??????", "###??????"]
}

test "starting over can still be undone after a mark in another tab's puzzle" {
  first = open_tab("/?play=gentle-1")
  second = open_tab("/?play=gentle-2")
  enter(first, "##..")
  first.click("Start over")
  second.click(cell(0))
  first.click("Undo")
  expect stencil(first) == "##..?????"
}

test "another tab's save ends Undo, Redo and a hint just when it changes this tab's marks" {
  set_time_limit(120s)
  first = open_tab("/?play=warmup-1")
  second = open_tab("/?play={each("warmup-1", "gentle-1")}")
  second.press("n")
  second.press("p")
  split = css(".strip-card footer button")
  for target in [split, "Hint", cell(8), "Start over"] {
    for step in [cell(0), cell(1), "Undo", "Hint"] { first.click(step) }
    before = stencil(first)
    second.click(target)
    is_changed = stencil(first) != before
    expect [first.is_disabled("Undo"), first.is_disabled("Redo"), first.count(css(".hint")) == 0]
      == [is_changed; 3]
  }
}

// Opening two tabs is slow, so this has a few long sittings in place of many generated ones.
test "two tabs agree with a plain model, starting from random saved marks" {
  set_time_limit(120s)
  (seed, cells_right) = each((1, 0), (2, 7), (3, 9))
  var rng = random.new(seed)
  var saved = blank
  for at in 0..27 { saved[at] = Mark.all[rng.below(3)] }

  // A head start lets a sitting reach a solved puzzle, and go on from there.
  for at in 0..cells_right { saved[at] = mark_for(answer[at] == '#') }
  tabs = [open_tab("/"), open_tab("/")]
  save_progress(tabs[0], [("warmup-1", Record { marks: saved })])
  var picture = saved[..9].map(mark => symbol(mark)).join("")
  var memories = [Memory {}, Memory {}]
  var side = 0
  for _ in 0..60 {
    if rng.below(5) == 0 { side = 1 - side }
    action = random_action(edit rng)
    tab = tabs[side]
    var memory = copy memories[side]
    before = copy picture
    match action {
      :keep(number) => {
        tab.press_in(cell(number), "k")
        picture = marked(before, number, :kept)
      }
      :cut(number) => {
        tab.press_in(cell(number), "x")
        picture = marked(before, number, :cut)
      }
      :clear(number) => {
        tab.press_in(cell(number), "backspace")
        picture = marked(before, number, :open)
      }
      :undo => {
        tab.press("ctrl+z")
        if memory.past.pop() is some(earlier) { memory.future.push(replace(edit picture, earlier)) }
      }
      :redo => {
        tab.press("ctrl+shift+z")
        if memory.future.pop() is some(later) { memory.past.push(replace(edit picture, later)) }
      }
      :start_over => if picture != "?????????" {
        tab.click("Start over")
        picture = "?????????"
      }
      :take_hint => if picture != answer {
        // The model doesn't say which cell it'll be, but just one changes, and to the right mark.
        for stage in ["Hint", "Show me", "Mark it"] { tab.click(stage) }
        picture = stencil(tab)
        changed = List.filled_by(9, at => at).filter(at => picture[at] != before[at])
        expect changed is [at] and picture[at] == answer[at]
      }
      :reload => {
        tab.reload()
        memory = Memory {}
      }
    }

    if picture != before {
      if action is not :undo | :redo { memory = Memory { past: memory.past + [before] } }
      memories[1 - side] = Memory {}
    }

    memories[side] = memory
    for at, shown in tabs {
      expect stencil(shown) == picture
      expect shown.is_visible("Solved") == (picture == answer)
      expect shown.is_disabled("Undo") == memories[at].past.is_empty()
      expect shown.is_disabled("Redo") == memories[at].future.is_empty()
    }
  }

  for tab in tabs {
    expect [stencil(tab, first: 9), stencil(tab, first: 18)] == given
  }
}
