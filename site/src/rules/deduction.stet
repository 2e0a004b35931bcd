// Solving as a person would: by one or two strips at a time, with only a few cells in mind.
import ./marks { Bounds, Marks, agrees, blank, mark_for }
import ./search { Clue, find_fit, fits }
import ./stencils { Cell, Stencils }

// How much thought one step may take.
pub data Effort { open_cells: Int, may_pair: Bool = false }

// Some clues, and the open cells that they settle.
pub data Step { clues: List<Clue>, cells: List<Cell> }

// However the marks are finished, the clues only fit if this cell is as the solution has it.
pub spec fn forces(marks: Marks, clues: [Clue], cell: Cell, solution: Stencils) -> Bool {
  every other: Stencils {
    if agrees(marks, other) and fits(other, clues) { other[cell] == solution[cell] }
  }
}

pub spec fn is_sound(step: Step, marks: Marks, solution: Stencils) -> Bool {
  step.cells.size > 0 and every cell in step.cells {
    marks[cell] == :open and forces(marks, step.clues, cell, solution)
  }
}

pub spec fn is_one_or_two_of(chosen: [Clue], clues: [Clue]) -> Bool {
  1 <= chosen.size <= 2 and every clue in chosen { clues.has(clue) }
}

// Finds the first clue that settles something, or failing that, the first pair.
pub fn next_step(solution: Stencils, marks: Marks, clues: [Clue], effort: Effort) -> Step? {
  claim if result is some(step) { is_sound(step, marks, solution) }
  claim if result is some(step) { is_one_or_two_of(step.clues, clues) }

  bounds = Bounds(marks)
  open = clues.map(clue => clue.open_cells(bounds))
  for at, clue in clues {
    if open[at].is_empty() or open[at].size > effort.open_cells { continue }
    if step_by(solution, marks, [clue], open[at]) is some(step) { return step }
  }

  if not effort.may_pair { return none }
  for second in 0..clues.size {
    for first in 0..second {
      both = open[first] + open[second].filter(cell => not open[first].has(cell))
      is_linked = both.size < open[first].size + open[second].size
      if not is_linked or both.size > effort.open_cells { continue }
      if step_by(solution, marks, [clues[first], clues[second]], both) is some(step) { return step }
    }
  }

  none
}

fn step_by(solution: Stencils, marks: Marks, clues: [Clue], open: [Cell]) -> Step? {
  require every cell in open { marks[cell] == :open }
  claim if result is some(step) { is_sound(step, marks, solution) and step.clues == clues }

  var cells = List<Cell>()
  for cell in open {
    if find_fit(contrary(marks, cell, solution), clues) is none { cells.push(cell) }
  }

  if cells.is_empty() { return none }
  Step { clues, cells }
}

// The marks, supposing that one cell were the opposite of what it is.
pub fn contrary(marks: Marks, cell: Cell, solution: Stencils) -> Marks {
  claim result == marks.with_item_at(cell, if solution[cell] { :cut } else { :kept })

  var supposed = copy marks
  supposed[cell] = mark_for(not solution[cell])
  supposed
}

// Solves from nothing, and returns the clues that it took. It's none if the solver gets stuck.
pub fn clues_needed(solution: Stencils, clues: [Clue], effort: Effort) -> List<Clue>? {
  claim if result is some(needed) {
    every clue in needed { clues.has(clue) }
  }

  var marks = blank

  // A clue moves to the front once it's used, so that a new one is only taken up as a last resort.
  var ordered: List<Clue> = copy clues
  var used = 0
  while marks.has(:open) {
    invariant every clue in ordered { clues.has(clue) }

    step = try next_step(solution, marks, ordered, effort)
    for cell in step.cells { marks[cell] = mark_for(solution[cell]) }
    for clue in step.clues {
      at = ordered[used..].find_where(other => other.strip() == clue.strip()) else continue
      ordered.swap(used, used + at)
      used += 1
    }
  }

  ordered.truncate(used)
  ordered
}
