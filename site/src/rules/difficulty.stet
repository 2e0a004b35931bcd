// How hard a puzzle is, which players know as its level.
import ./deduction { Effort, next_step }
import ./hints { takes_trial_and_error }
import ./marks { blank, mark_for }
import ./puzzle { Puzzle }

pub table Difficulty | label: Str {
  gentle             | "Gentle"
  tricky             | "Tricky"
  fiendish           | "Fiendish"
  trial_and_error    | "Trial and error"
}

pub fn difficulty_of(puzzle: Puzzle) -> Difficulty {
  if single_strips_solve(puzzle, 5) { return :gentle }
  if single_strips_solve(puzzle, 9) { return :tricky }
  if takes_trial_and_error(puzzle) { :trial_and_error } else { :fiendish }
}

// Whether single strips, each with at most this many open cells at the time, settle every cell.
fn single_strips_solve(puzzle: Puzzle, most_open: Int) -> Bool {
  var marks = blank
  while marks.has(:open) {
    step = next_step(puzzle.solution, marks, puzzle.clues, Effort { open_cells: most_open })
      else return false
    cell = step.cells[0]
    marks[cell] = mark_for(puzzle.solution[cell])
  }

  true
}
