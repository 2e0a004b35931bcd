import random
import ./book { entries }
import ./challenge { Challenge }
import ./generator
import ./grid { strips, tiles }
import ./marks { blank, marks_of }
import ./samples { pascal }
import ./stencils { Stencils, remains, stencils_from }

expect shortfall([4], 6).text() == "exactly 4"
expect shortfall([0, 2, 4], 6).text() == "at most 4"
expect shortfall([8, 12], 6).text() == "at least 8"
expect shortfall([0, 8, 12], 6).text() == "either 0 or at least 8"
expect shortfall([0, 4, 8, 12], 6).text() == "either at most 4 or at least 8"

test "hints reason their way through every puzzle in the book, from its own counts" {
  puzzle = entries[each(0..39)].puzzle()
  var marks = blank
  for _ in 0..27 {
    hint = hint_for(puzzle, marks) else panic("there's a cell left")
    :forced(clues, otherwise) = hint.reason else panic("it needs no guess")
    expect clues.all(clue => puzzle.clues.has(clue))
    expect not otherwise.has(clues[clues.size - 1].count)
    expect hint.explanation().ends_with(if hint.is_kept { "is kept." } else { "is cut." })
    marks[hint.cell] = mark_for(hint.is_kept)
  }

  expect marks == marks_of(puzzle.solution)
}

test "there's a reason for the next step, in whatever order the player got this far" (
  known: [Bool; 27],
  at: u8,
) {
  puzzle = entries[Int(at) % 39].puzzle()
  var marks = marks_of(puzzle.solution)
  for cell in 0..27 {
    if not known[cell] { marks[cell] = :open }
  }

  if hint_for(puzzle, marks) is some(hint) { expect hint.explanation().starts_with("If the") }
}

test "a hint from two strips gives both of their parts in the argument" {
  // A3 needs one of the small stencil's cells 5, 6 and 7, and B2 needs two of 3, 6 and 7.
  puzzle = Puzzle.of(pascal, strips) else panic("it has no twin")
  var marks = marks_of(pascal)
  for position in [1, 2, 3, 5, 6, 7] { marks[18 + position] = :open }
  hint = hint_for(puzzle, marks) else panic("there's a cell left")
  expect hint.nudge() == "Weigh strips A3 and B2 together."
  expect hint.explanation()
    == "If the small stencil’s lower left cell were kept and A3 had its 3, B2 would have at most 1. "
      + "It has 2, so that cell is cut."
}

test "hints finish any handmade puzzle, even one that takes trial and error" (design: Stencils) {
  set_time_limit(120s)
  puzzle = generator.puzzle_for(design) else return
  var marks = blank, has_guessed = false
  while hint_for(puzzle, marks) is some(hint) {
    expect hint.explanation().ends_with(if design[hint.cell] { "is kept." } else { "is cut." })
    if hint.nudge().contains("no short argument") { has_guessed = true }
    marks[hint.cell] = mark_for(hint.is_kept)
  }

  expect marks == marks_of(design)
  expect takes_trial_and_error(puzzle) == has_guessed
}

test "a dense design can take trial and error, and a sparse one needn't" {
  (picture, expected) = each(
    ("..##..##. ######..# .#.######", true),
    ("#.##..##. ######..# .#.######", false),
    ("#........ #........ #........", false),
    ("#........ ..#...... ..#......", true),
  )
  puzzle = generator.puzzle_for(stencils_from(picture)) else panic("it has no twin")
  expect takes_trial_and_error(puzzle) == expected
}

test "a hint names the cell that it means" {
  (cell, name) = each(
    (0, "large stencil’s top corner"),
    (1, "large stencil’s left edge"),
    (8, "large stencil’s right corner"),
    (9, "middle stencil’s top corner"),
    (11, "middle stencil’s upper center"),
    (12, "middle stencil’s right edge"),
    (13, "middle stencil’s left corner"),
    (23, "small stencil’s lower left"),
    (24, "small stencil’s bottom edge"),
    (25, "small stencil’s lower right"),
  )
  expect Hint { cell, is_kept: true, reason: :no_short_argument }.explanation()
    == "The {name} cell is kept."
}

fn opened(name: Str) -> Puzzle { (Challenge.named(name) else panic("it opens")).puzzle }

// The hints that someone follows from a blank start, until there's one with no reason.
fn reasoned_hints(name: Str) -> List<Hint> {
  puzzle = opened(name)
  var marks = blank, hints = List<Hint>()
  while hint_for(puzzle, marks) is some(hint) and hint.reason is :forced(_, _) {
    marks[hint.cell] = mark_for(hint.is_kept)
    hints.push(hint)
  }

  hints
}

test "full strips give a reason to keep every cell, however many are open" {
  hints = reasoned_hints("lace-30e435d-A18-A27-B27-C27")
  expect hints.size == 27
  for hint in hints {
    expect hint.is_kept and hint.nudge().starts_with("Look at strip")
  }
}

test "hints take the plain steps, and only then say that there's no short argument" {
  hints = reasoned_hints("lace-6ce5557-A10-A13-A20-A23-B15-B19-C7-C10-C11-C12-C18-C24")
  expect hints.sorted_by(hint => hint.cell).map(hint => hint.explanation()) == [
    "If the large stencil’s upper center cell were cut, A10 would have at most 2. "
      + "It has 8, so that cell is kept.",
    "If the large stencil’s left corner cell were cut, C7 would have exactly 0. "
      + "It has 8, so that cell is kept.",
    "If the large stencil’s lower left cell were cut, C11 would have at most 6. "
      + "It has 12, so that cell is kept.",
  ]
  expect reasoned_hints("lace-7417aa1-A23-B2-B4-B14-C3-C11-C14-C25").size == 27
  expect reasoned_hints("lace-537f957-A13-A19-A25-B15-B19-B24-C13-C19-C23-C25").is_empty()
}

// The pieces on a strip if all the open cells go one way, counted tile by tile.
fn pieces_if(clue: Clue, marks: Marks, keeps_open: Bool) -> Int {
  var stencils = [false; 27]
  for cell, mark in marks {
    stencils[cell] = mark == :kept or (mark == :open and keeps_open)
  }

  tiles.count(tile => clue.strip().holds(tile) and remains(stencils, tile))
}

test "with long strips, a hint only gives up when no wrong mark would show, and quotes true counts" {
  set_time_limit(120s)
  var rng = random.new(1)
  long_strips = strips.filter(strip => strip.row >= 9)
  var guesses = 0, long_steps = 0
  for _ in 0..40 {
    solution = generator.random_stencils(edit rng)
    puzzle = Puzzle.of(solution, rng.sample(long_strips, 10)) else continue
    var marks = blank
    while hint_for(puzzle, marks) is some(hint) {
      if hint.reason is :no_short_argument {
        guesses += 1
        for cell, mark in marks {
          if mark != :open { continue }
          wrong = contrary(marks, cell, solution)
          for clue in puzzle.clues {
            expect pieces_if(clue, wrong, false) <= clue.count <= pieces_if(clue, wrong, true)
          }
        }
      } else if hint.clues() is [clue] and clue.open_cells(Bounds(marks)).size > 9 {
        long_steps += 1
        wrong = contrary(marks, hint.cell, solution)
        (least, most) = (pieces_if(clue, wrong, false), pieces_if(clue, wrong, true))
        expect least > clue.count or most < clue.count
        quoted: Text = if least == most {
          "exactly {least}"
        } else if most < clue.count {
          "at most {most}"
        } else {
          "at least {least}"
        }

        expect hint.explanation()
          .contains("{clue.name()} would have {quoted}. It has {clue.count},")
      }

      marks[hint.cell] = mark_for(hint.is_kept)
    }
  }

  expect guesses >= 20 and long_steps >= 20
}
