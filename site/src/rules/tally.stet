// How the player's marks measure up to the counts.
import ./counting { counts_grow }
import ./marks { Bounds, Marks, agrees, mark_for, marks_of }
import ./puzzle { Puzzle }
import ./search { Clue, fits }
import ./stencils { Stencils, pieces_in }

// The fewest and the most pieces that there can be, however the open cells turn out.
pub data Span { least: Int, most: Int }

pub fn Span.text(self) -> Text {
  if @least == @most { "{@least}" } else { "{@least}–{@most}" }
}

pub fn span_of(clue: Clue, marks: Marks) -> Span {
  claim every stencils: Stencils {
    if agrees(marks, stencils) {
      result.least <= pieces_in(stencils, clue.strip()) <= result.most
    }
  }

  bounds = Bounds(marks)
  prove every stencils: Stencils {
    if agrees(marks, stencils) {
      pieces_in(bounds.least, clue.strip())
        <= pieces_in(stencils, clue.strip())
        <= pieces_in(bounds.most, clue.strip())
    }
  } by {
    counts_grow(bounds.least, stencils, clue.crossing)
    counts_grow(stencils, bounds.most, clue.crossing)
  }

  Span { least: clue.crossing.count(bounds.least), most: clue.crossing.count(bounds.most) }
}

pub table Standing | label: Str {
  pending          | "not settled"
  met              | "met"
  over             | "too many"
  under            | "too few"
}

pub fn standing_of(clue: Clue, marks: Marks) -> Standing {
  // A count is never called met while it could be missed, or missed while it could be met.
  claim every stencils: Stencils {
    if agrees(marks, stencils) and result != :pending {
      (pieces_in(stencils, clue.strip()) == clue.count) == (result == :met)
    }
  }

  span = span_of(clue, marks)
  if span.least > clue.count { return :over }
  if span.most < clue.count { return :under }
  if span.least == span.most { :met } else { :pending }
}

pub fn is_solved(puzzle: Puzzle, marks: Marks) -> Bool {
  claim result == every cell in 0..27 { marks[cell] == mark_for(puzzle.solution[cell]) }

  // Nobody who has marked every cell and met every count is denied the win.
  claim every stencils: Stencils {
    if not marks.has(:open) and agrees(marks, stencils) { result == fits(stencils, puzzle.clues) }
  }

  marks == marks_of(puzzle.solution)
}
