import random
import ./book { entries }
import ./challenge { Challenge }
import ./clue { strips_of }
import ./generator { puzzle_for, random_stencils }
import ./grid { strips }
import ./stencils { stencils_from }

const fiendish_12 = "#.#.##.## ##.#####. #.######."
const gentle_1 = "##.####.# #...##### #######.."

fn level_with(picture: Str, pins: Str) -> Level? {
  names = pins.words().list()
  pinned = strips.filter(strip => names.has(strip.name()))
  Puzzle.of(stencils_from(picture), pinned).map(puzzle => level_of(puzzle))
}

test level_with {
  fiendish_12, "A6 B9 C2 C4 C16 C19"                 => some(:fiendish)
  // This needs a strip with all nine open cells.
  fiendish_12, "A6 A14 B9 C2 C4 C16 C19"             => some(:tricky)
  fiendish_12, "A6 B9 C4 C16 C19"                    => some(:trial_and_error)
  gentle_1, "A3 A8 A10 B2 B11 B14 B19 C2 C6 C19 C27" => some(:gentle)
  gentle_1, "A3 A8 A10 B2 B11 B19 C2 C6 C19 C27"     => some(:gentle)
  // These need a strip with six open cells, and one with ten.
  gentle_1, "A3 A8 A10 B11 B14 B19 C2 C6 C19 C27"    => some(:tricky)
  gentle_1, "A3 A10 B2 B11 B14 B19 C2 C6 C19 C27"    => some(:fiendish)
}

test "a puzzle that needs plain steps on long strips is Fiendish, if hints then solve it" {
  (name, level) = each(
    ("lace-30e435d-A18-A27-B27-C27", Level.fiendish),
    ("lace-7417aa1-A23-B2-B4-B14-C3-C11-C14-C25", :fiendish),
    ("lace-6ce5557-A10-A13-A20-A23-B15-B19-C7-C10-C11-C12-C18-C24", :trial_and_error),
    ("lace-4eaa43f-A3-A14-A22-B12-B15-B27-C2-C5-C7-C10", :trial_and_error),
  )
  expect Challenge.named(name).map(opened => level_of(opened.puzzle)) == level
}

test "the book's puzzles have the levels that it gives them" {
  entry = entries[each(3..39)]
  expect entry.chapter is :graded(level) and level_of(entry.puzzle()) == level
}

// The cells that are the same in every way of marking a strip's open cells that meets its count.
fn settled_by(clue: Clue, marks: Marks, open: [Cell]) -> List<Cell> {
  var seen = Set<(Cell, Bool)>()
  for choice in 0..1 << open.size {
    var stencils = Bounds(marks).least
    for bit, cell in open { stencils[cell] = ((choice >> bit) & 1) == 1 }
    if clue.crossing.count(stencils) != clue.count { continue }
    for cell in open { seen.add((cell, stencils[cell])) }
  }

  open.filter(cell => seen.has((cell, true)) != seen.has((cell, false)))
}

// This takes the strips in another order than the code does, and uses no search.
fn plainly_solved(puzzle: Puzzle, most_open: Int) -> Bool {
  var marks = blank
  loop {
    before = copy marks
    for clue in reverse puzzle.clues {
      open = clue.open_cells(Bounds(marks))
      if open.size > most_open { continue }
      for cell in settled_by(clue, marks, open) { marks[cell] = mark_for(puzzle.solution[cell]) }
    }

    if marks == before { return not marks.has(:open) }
  }
}

test "levels agree with a plain model, as a puzzle's pins are taken away" {
  set_time_limit(120s)
  var rng = random.new(1)
  var seen = Set<Level>()
  for _ in 0..25 {
    solution = random_stencils(edit rng)
    var pinned = strips_of((puzzle_for(solution) else continue).clues)
    rng.shuffle(edit pinned)
    while Puzzle.of(solution, pinned) is some(puzzle) {
      level = level_of(puzzle)
      expect (level == :gentle) == plainly_solved(puzzle, 5)
      expect (level is :gentle | :tricky) == plainly_solved(puzzle, 9)
      expect (level == :trial_and_error) == takes_trial_and_error(puzzle)
      seen.add(level)
      _ = pinned.pop()
    }
  }

  expect seen.size == 4
}
