// A puzzle: hidden stencils, and counts that no other stencils fit.
import ./clue { Clue, are_on, fits }
import ./grid { Strip }
import ./marks { agrees, blank, mark_for }
import ./search { first_fit }
import ./sieve
import ./stencils { Scale, Stencils, is_empty, pieces_in }

// Only this file can make a Puzzle, so whatever the page puts in front of a player keeps the rules.
pub type Puzzle { pub readonly solution: Stencils, pub readonly clues: List<Clue> }
  // No stencil is empty.
  claim every scale: Scale { not is_empty(@solution, scale) }
  // Every count is true of the hidden lace.
  claim fits(@solution, @clues)
  // The counts determine every cell of every stencil.
  claim determines(@clues, @solution)

pub spec fn determines(clues: [Clue], solution: Stencils) -> Bool {
  every other: Stencils {
    if fits(other, clues) { other == solution }
  }
}

pub spec fn count_alike(a: Stencils, b: Stencils, strips: [Strip]) -> Bool {
  every strip in strips { pieces_in(a, strip) == pieces_in(b, strip) }
}

// No stencil is empty, and no other stencils have the same counts on these strips.
pub spec fn makes_a_puzzle(solution: Stencils, strips: [Strip]) -> Bool {
  (every scale: Scale { not is_empty(solution, scale) }) and every other: Stencils {
    if count_alike(other, solution, strips) { other == solution }
  }
}

pub fn clues_on(solution: Stencils, strips: [Strip]) -> List<Clue> {
  claim are_on(result, strips)
  claim every other: Stencils { fits(other, result) == count_alike(other, solution, strips) }

  strips.map(strip => Clue(solution, strip))
}

pub fn Puzzle.of(solution: Stencils, strips: [Strip]) -> Puzzle? {
  claim if result is some(puzzle) { puzzle.solution == solution }
  claim if result is some(puzzle) { are_on(puzzle.clues, strips) }

  // All that's refused is what would break a rule.
  claim (result is not none) == makes_a_puzzle(solution, strips)

  clues = clues_on(solution, strips)
  if Scale.all.any(scale => is_empty(solution, scale)) { return none }
  if sieve.has_rival(solution, clues) { return none }
  Puzzle { solution, clues }
}

// Returns other stencils with the same count on all 81 strips, if there are any.
pub fn find_twin(stencils: Stencils) -> Stencils? {
  claim if result is some(twin) { is_twin(twin, stencils) }
  claim if result is none {
    every other: Stencils { not is_twin(other, stencils) }
  }

  search_for_rival(stencils, clues_on(stencils, grid.strips))
}

pub spec fn is_twin(a: Stencils, b: Stencils) -> Bool { a != b and count_alike(a, b, grid.strips) }

// Returns other stencils that fit the same clues, if there are any. The studio needs a twin itself,
// to outline where it differs, and the sieve only says whether there's one. This is quick with all
// 81 counts, but can take over a second with a few long strips, so `Puzzle.of` asks the sieve.
pub fn search_for_rival(solution: Stencils, clues: [Clue]) -> Stencils? {
  claim if result is some(rival) {
    rival != solution and fits(rival, clues)
  } else {
    determines(clues, solution)
  }

  // A rival has a first cell at which it differs, so try each cell as that one.
  var marks = blank
  for cell in 0..27 {
    // The cells so far are marked as in the solution, and anything that fits has them that way.
    invariant every at in 0..27 {
      marks[at] == if at < cell { mark_for(solution[at]) } else { :open }
    }

    invariant every other: Stencils {
      if fits(other, clues) { agrees(marks, other) }
    }

    marks[cell] = mark_for(not solution[cell])
    if first_fit(marks, clues) is some(rival) { return rival }
    marks[cell] = mark_for(solution[cell])
  }

  none
}
