// A puzzle: hidden stencils, and counts that no other stencils fit.
import ./grid { Strip }
import ./marks { agrees, blank, mark_for }
import ./search { Clue, find_fit, fits }
import ./stencils { Scale, Stencils, is_empty }

// Only this file can make a Puzzle, so whatever the page puts in front of a player keeps the rules.
pub type Puzzle { pub readonly solution: Stencils, pub readonly clues: List<Clue> }
  // No stencil is empty.
  claim every scale: Scale { not is_empty(@solution, scale) }
  // Every count is true of the hidden lace.
  claim fits(@solution, @clues)
  // The counts determine every cell of every stencil.
  claim determines(@clues, @solution)

pub spec fn determines(clues: [Clue], solution: Stencils) -> Bool {
  every other: Stencils {
    if fits(other, clues) { other == solution }
  }
}

pub fn Puzzle.of(solution: Stencils, strips: [Strip]) -> Puzzle? {
  claim if result is some(puzzle) { puzzle.solution == solution }

  clues = strips.map(strip => Clue(solution, strip))
  if Scale.all.any(scale => is_empty(solution, scale)) { return none }
  if find_rival(solution, clues) is not none { return none }
  Puzzle { solution, clues }
}

// Returns other stencils that fit the same clues, if there are any.
pub fn find_rival(solution: Stencils, clues: [Clue]) -> Stencils? {
  claim if result is some(rival) {
    rival != solution and fits(rival, clues)
  } else {
    determines(clues, solution)
  }

  // A rival has a first cell at which it differs, so try each cell as that one.
  var marks = blank
  for cell in 0..27 {
    // The cells so far are marked as in the solution, and anything that fits has them that way.
    invariant every at in 0..27 {
      marks[at] == if at < cell { mark_for(solution[at]) } else { :open }
    }

    invariant every other: Stencils {
      if fits(other, clues) { agrees(marks, other) }
    }

    marks[cell] = mark_for(not solution[cell])
    if find_fit(marks, clues) is some(rival) { return rival }
    marks[cell] = mark_for(solution[cell])
  }

  none
}
