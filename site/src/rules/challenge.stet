// A puzzle as it's put to the player, with its name and any stencils that are given away.
import ./book { Entry }
import ./clue { are_on }
import ./generator { puzzle_for }
import ./hints { hint_for }
import ./link { Link }
import ./marks { Marks, agrees, blank, mark_for }
import ./puzzle { Puzzle, makes_a_puzzle }
import ./stencils { Cell, Scale, scale_of }

pub data Challenge {
  name: Text,
  title: Text,
  puzzle: Puzzle,
  given: List<Scale> = [],
  is_in_book: Bool = false,
  next: Entry? = none,
}

pub fn Challenge.new(entry: Entry) -> Challenge {
  Challenge {
    name: entry.name(),
    title: entry.title(),
    puzzle: entry.puzzle(),
    given: entry.given(),
    is_in_book: true,
    next: entry.next(),
  }
}

// A name is either an entry's in the book, or a link. A link has many spellings, and is given the
// one that the page writes.
pub fn Challenge.named(name: Str) -> Challenge? {
  if Entry.named(name) is some(entry) { return Challenge(entry) }
  Challenge.linked(try Link.read(name))
}

pub fn Challenge.linked(link: Link) -> Challenge? {
  claim if result is some(challenge) {
    challenge.name == link.text()
      and challenge.puzzle.solution == link.stencils
      and challenge.given.is_empty()
  }

  // A link with pins opens exactly those, and just when only one set of stencils fits them.
  claim link.pins.is_empty() or (result is not none) == makes_a_puzzle(link.stencils, link.pins)
  claim if result is some(challenge) and not link.pins.is_empty() {
    are_on(challenge.puzzle.clues, link.pins)
  }

  if link.pins.is_empty() {
    return Challenge {
      name: link.text(),
      title: "A handmade lace",
      puzzle: try puzzle_for(link.stencils),
    }
  }

  Challenge {
    name: link.text(),
    title: "A hidden lace",
    puzzle: try Puzzle.of(link.stencils, link.pins),
  }
}

pub fn Challenge.is_given(self, cell: Cell) -> Bool { @given.has(scale_of(cell)) }

pub fn Challenge.first_marks(self) -> Marks {
  claim agrees(result, @puzzle.solution)

  @with_givens(blank)
}

// Saved marks may have been written by hand, so they have no say over a stencil that's given.
pub fn Challenge.with_givens(self, marks: Marks) -> Marks {
  claim every cell in 0..27 {
    result[cell] == if @is_given(cell) { mark_for(@puzzle.solution[cell]) } else { marks[cell] }
  }

  var shown = copy marks
  for cell in 0..27 {
    if @is_given(cell) { shown[cell] = mark_for(@puzzle.solution[cell]) }
  }

  shown
}

// Whatever was saved, a hint is about a cell that the player is free to mark.
pub proof fn hints_can_be_followed(challenge: Challenge, saved: Marks) {
  claim if hint_for(challenge.puzzle, challenge.with_givens(saved)) is some(hint) {
    not challenge.is_given(hint.cell)
  }
}

// Progress is saved under a challenge's name, so links with the same answer and the same pins have
// to share one.
pub proof fn links_share_progress(one: Str, other: Str) {
  require Entry.named(one) is none and Entry.named(other) is none
  claim if Challenge.named(one) is some(a) and Challenge.named(other) is some(b) {
    a.name == b.name
      or a.puzzle.solution != b.puzzle.solution
      or Link.read(one)?.pins != Link.read(other)?.pins
  }
}
