// How hard a puzzle is.
import ./clue { Clue, open_cells_shrink }
import ./deduction { Effort, forces, next_step, no_one_clue_helps, settles_nothing, forces_no_cell }
import ./efforts { gentle_open_cells, tricky_open_cells }
import ./hints { takes_trial_and_error }
import ./marks { Bounds, Marks, agrees, blank, mark_for }
import ./puzzle { Puzzle }
import ./stencils { Cell }

pub table Level   | label: Str {
  gentle          | "Gentle"
  tricky          | "Tricky"
  fiendish        | "Fiendish"
  trial_and_error | "Trial and error"
}

// A level that takes no guessing. Only these are dealt, and have chapters in the book.
pub type FairLevel = Level where it != :trial_and_error

pub const fair_levels: List<FairLevel> = [:gentle, :tricky, :fiendish]

// The marks are right so far, and no strip with at most this many open cells settles another.
spec fn is_stuck(puzzle: Puzzle, marks: Marks, most_open: Int) -> Bool {
  agrees(marks, puzzle.solution)
    and marks.has(:open)
    and no_one_clue_helps(puzzle.clues, marks, puzzle.solution, most_open)
}

// Such strips settle every cell, in whatever order they're taken.
spec fn never_stuck(puzzle: Puzzle, most_open: Int) -> Bool {
  every marks: Marks { not is_stuck(puzzle, marks, most_open) }
}

pub fn level_of(puzzle: Puzzle) -> Level {
  claim (result == :gentle) == never_stuck(puzzle, 5)
  claim (result == :tricky) == (never_stuck(puzzle, 9) and not never_stuck(puzzle, 5))

  // At every other level, even those that are decided without asking for a hint, hints give a
  // reason for every cell.
  claim if takes_trial_and_error(puzzle) returns guesses { (result == :trial_and_error) == guesses }

  if single_strips_solve(puzzle, gentle_open_cells) { return :gentle }
  if single_strips_solve(puzzle, tricky_open_cells) { return :tricky }
  if takes_trial_and_error(puzzle) { :trial_and_error } else { :fiendish }
}

// Whether single strips, each with at most this many open cells at the time, settle every cell.
fn single_strips_solve(puzzle: Puzzle, most_open: Int) -> Bool {
  claim result == never_stuck(puzzle, most_open)

  var marks = blank
  while marks.has(:open) {
    invariant agrees(marks, puzzle.solution)

    // Nobody can get stuck without having made all of these marks.
    invariant every other: Marks {
      if is_stuck(puzzle, other, most_open) { includes(other, marks) }
    }

    step = next_step(puzzle.solution, marks, puzzle.clues, Effort { open_cells: most_open })
      else return false
    cell = step.cells[0]
    prove every other: Marks {
      if is_stuck(puzzle, other, most_open) { other[cell] != :open }
    } by {
      if is_stuck(puzzle, other, most_open) {
        step_has_been_taken(puzzle, step.clues[0], cell, marks, other, most_open)
      }
    }

    marks[cell] = mark_for(puzzle.solution[cell])
  }

  true
}

spec fn includes(more: Marks, fewer: Marks) -> Bool {
  every cell in 0..27 { fewer[cell] == :open or more[cell] == fewer[cell] }
}

// More marks never spoil a step, so whoever is stuck has already taken it.
proof fn step_has_been_taken(
  puzzle: Puzzle,
  clue: Clue,
  cell: Cell,
  marks: Marks,
  stuck: Marks,
  most_open: Int,
) {
  require puzzle.clues.has(clue) and clue.open_cells(Bounds(marks)).size <= most_open
  require forces(marks, [clue], cell, puzzle.solution)
  require is_stuck(puzzle, stuck, most_open) and includes(stuck, marks)
  claim stuck[cell] != :open

  open_cells_shrink(clue, Bounds(marks), Bounds(stuck))
  if stuck[cell] == :open { forces_no_cell(clue, stuck, cell, puzzle.solution) }
}
