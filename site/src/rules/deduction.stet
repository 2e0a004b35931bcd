// Solving as a person would: by one or two strips at a time, with only a few cells in mind.
import ./clue { Clue, fits, only_open_cells_matter }
import ./marks { Bounds, Marks, agrees, blank, mark_for }
import ./search { find_fit }
import ./stencils { Cell, Stencils }

// How much thought one step may take.
pub data Effort { open_cells: Int, may_pair: Bool = false }

// Some clues, and the open cells that they settle.
pub data Step { clues: List<Clue>, cells: List<Cell> }

// However the marks are finished, the clues only fit if this cell is as the solution has it.
pub spec fn forces(marks: Marks, clues: [Clue], cell: Cell, solution: Stencils) -> Bool {
  every other: Stencils {
    if agrees(marks, other) and fits(other, clues) { other[cell] == solution[cell] }
  }
}

pub spec fn is_sound(step: Step, marks: Marks, solution: Stencils) -> Bool {
  step.cells.size > 0 and every cell in step.cells {
    marks[cell] == :open and forces(marks, step.clues, cell, solution)
  }
}

pub spec fn is_one_or_two_of(chosen: [Clue], clues: [Clue]) -> Bool {
  1 <= chosen.size <= 2 and every clue in chosen { clues.has(clue) }
}

// By itself, this clue forces none of its open cells.
pub spec fn settles_nothing(clue: Clue, marks: Marks, solution: Stencils) -> Bool {
  opaque
  every cell in clue.open_cells(Bounds(marks)) { not forces(marks, [clue], cell, solution) }
}

// Nor can it force any other, since flipping that cell in the solution leaves its count the same.
pub proof fn forces_no_cell(clue: Clue, marks: Marks, cell: Cell, solution: Stencils) {
  require agrees(marks, solution) and fits(solution, [clue]) and marks[cell] == :open
  require settles_nothing(clue, marks, solution)
  claim not forces(marks, [clue], cell, solution)

  other = flipped(solution, cell)
  only_open_cells_matter(clue, marks, solution, other)
}

spec fn flipped(stencils: Stencils, cell: Cell) -> Stencils {
  var other = copy stencils
  other[cell] = not stencils[cell]
  other
}

pub spec fn no_one_clue_helps(
  clues: [Clue],
  marks: Marks,
  solution: Stencils,
  most_open: Int,
) -> Bool {
  every clue in clues {
    clue.open_cells(Bounds(marks)).size > most_open or settles_nothing(clue, marks, solution)
  }
}

// Finds the first clue that settles something, or failing that, the first pair.
pub fn next_step(solution: Stencils, marks: Marks, clues: [Clue], effort: Effort) -> Step? {
  claim if result is some(step) { is_sound(step, marks, solution) }
  claim if result is some(step) { is_one_or_two_of(step.clues, clues) }
  claim if result is some(step) and step.clues.size == 2 {
    settles_nothing(step.clues[0], marks, solution)
  }

  claim if result is some(step) and not effort.may_pair {
    step.clues is [clue] and clue.open_cells(Bounds(marks)).size <= effort.open_cells
  }

  claim if result is none { no_one_clue_helps(clues, marks, solution, effort.open_cells) }

  bounds = Bounds(marks)
  open = clues.map(clue => clue.open_cells(bounds))
  for at, clue in clues {
    invariant every earlier in 0..at {
      open[earlier].size > effort.open_cells or settles_nothing(clues[earlier], marks, solution)
    }

    if open[at].is_empty() or open[at].size > effort.open_cells { continue }
    if step_by(solution, marks, [clue], open[at]) is some(step) { return step }
  }

  if not effort.may_pair { return none }
  for second in 0..clues.size {
    for first in 0..second {
      both = open[first] + open[second].filter(cell => not open[first].has(cell))
      is_linked = both.size < open[first].size + open[second].size
      if not is_linked or both.size > effort.open_cells { continue }
      if step_by(solution, marks, [clues[first], clues[second]], both) is some(step) { return step }
    }
  }

  none
}

fn step_by(solution: Stencils, marks: Marks, clues: [Clue], open: [Cell]) -> Step? {
  require every cell in open { marks[cell] == :open }
  claim if result is some(step) { is_sound(step, marks, solution) and step.clues == clues }
  claim if result is none {
    every cell in open { not forces(marks, clues, cell, solution) }
  }

  var cells = List<Cell>()
  for cell in open {
    if find_fit(contrary(marks, cell, solution), clues) is none { cells.push(cell) }
  }

  if cells.is_empty() { return none }
  Step { clues, cells }
}

// The marks, supposing that one cell were the opposite of what it is.
pub fn contrary(marks: Marks, cell: Cell, solution: Stencils) -> Marks {
  claim result == marks.with_item_at(cell, if solution[cell] { :cut } else { :kept })

  var supposed = copy marks
  supposed[cell] = mark_for(not solution[cell])
  supposed
}

// Solves from nothing, and returns the clues that it took. It's none if the solver gets stuck.
pub fn clues_needed(solution: Stencils, clues: [Clue], effort: Effort) -> List<Clue>? {
  claim if result is some(needed) {
    every clue in needed { clues.has(clue) }
  }

  claim terminates

  var marks = blank

  // A clue moves to the front once it's used, so that a new one is only taken up as a last resort.
  var ordered: List<Clue> = copy clues
  var used = 0
  while marks.has(:open) {
    decreases marks.count(mark => mark == :open)
    invariant every clue in ordered { clues.has(clue) }

    step = try next_step(solution, marks, ordered, effort)
    spec before = marks
    for done, cell in step.cells {
      invariant if done == 0 {
        marks == before
      } else {
        marks.count(mark => mark == :open) < before.count(mark => mark == :open)
      }

      marks[cell] = mark_for(solution[cell])
    }

    for clue in step.clues {
      at = ordered[used..].find_where(other => other.strip() == clue.strip()) else continue
      ordered.swap(used, used + at)
      used += 1
    }
  }

  ordered.truncate(used)
  ordered
}
