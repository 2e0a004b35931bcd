// A puzzle as it's put to the player, with its name and any stencils that are given away.
import ./book { Entry }
import ./generator { puzzle_for }
import ./hints { hint_for }
import ./lace_code
import ./marks { Marks, agrees, blank, mark_for }
import ./puzzle { Puzzle }
import ./stencils { Cell, Scale, scale_of }

pub data Challenge {
  name: Text,
  title: Text,
  puzzle: Puzzle,
  given: List<Scale> = [],
  next: Entry? = none,
}

pub fn Challenge.new(entry: Entry) -> Challenge {
  Challenge {
    name: entry.name(),
    title: entry.title(),
    puzzle: entry.puzzle(),
    given: entry.given(),
    next: entry.next(),
  }
}

// A name is either an entry's in the book, or the code of a lace that someone designed. A code
// may have capitals, and is given the spelling that the studio writes.
pub fn Challenge.named(name: Str) -> Challenge? {
  if Entry.named(name) is some(entry) { return Challenge(entry) }
  design = try lace_code.decode(name)
  Challenge {
    name: lace_code.encode(design),
    title: "A handmade lace",
    puzzle: try puzzle_for(design),
  }
}

pub fn Challenge.is_given(self, cell: Cell) -> Bool { @given.has(scale_of(cell)) }

pub fn Challenge.first_marks(self) -> Marks {
  claim agrees(result, @puzzle.solution)

  @with_givens(blank)
}

// Saved marks may have been written by hand, so they have no say over a stencil that's given.
pub fn Challenge.with_givens(self, marks: Marks) -> Marks {
  claim every cell in 0..27 {
    result[cell] == if @is_given(cell) { mark_for(@puzzle.solution[cell]) } else { marks[cell] }
  }

  var shown = copy marks
  for cell in 0..27 {
    if @is_given(cell) { shown[cell] = mark_for(@puzzle.solution[cell]) }
  }

  shown
}

// Whatever was saved, a hint is about a cell that the player is free to mark.
pub proof fn hints_can_be_followed(challenge: Challenge, saved: Marks) {
  claim if hint_for(challenge.puzzle, challenge.with_givens(saved)) is some(hint) {
    not challenge.is_given(hint.cell)
  }
}

// Progress is saved under a challenge's name, so links with the same answer have to share one.
pub proof fn links_share_progress(one: Str, other: Str) {
  require Entry.named(one) is none and Entry.named(other) is none
  claim if Challenge.named(one) is some(a) and Challenge.named(other) is some(b) {
    a.name == b.name or a.puzzle.solution != b.puzzle.solution
  }
}
