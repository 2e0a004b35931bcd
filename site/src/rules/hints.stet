// Hints: the next cell to mark, and the reason for it.
import ./deduction { contrary, forces, next_step }
import ./generator
import ./grid { position_name }
import ./marks { Bounds, Marks, agrees, mark_for }
import ./puzzle { Puzzle }
import ./search { Clue, find_fit }
import ./stencils { Cell, position_of, scale_of }

pub type Reason =
  | mistake
  // With the cell the other way, the last of the clues could only have a count in `otherwise`.
  | forced(clues: List<Clue>, otherwise: List<Int>)
  | no_short_argument

pub data Hint { cell: Cell, is_kept: Bool, reason: Reason }

pub fn hint_for(puzzle: Puzzle, marks: Marks) -> Hint? {
  // There's a hint until the puzzle is solved, and following it always puts one more cell right.
  claim (result is none) == every cell in 0..27 { marks[cell] == mark_for(puzzle.solution[cell]) }
  claim if result is some(hint) {
    hint.is_kept == puzzle.solution[hint.cell] and marks[hint.cell] != mark_for(hint.is_kept)
  }

  // It never reasons from a wrong mark, or blames a player who has made none.
  claim if result is some(hint) { (hint.reason is :mistake) != agrees(marks, puzzle.solution) }

  // The strips that it names are enough to settle its cell.
  claim if result is some(hint) and hint.reason is :forced(clues, _) {
    forces(marks, clues, hint.cell, puzzle.solution)
  }

  solution = puzzle.solution
  for cell in 0..27 {
    if marks[cell] == mark_for(not solution[cell]) {
      return Hint { cell, is_kept: solution[cell], reason: :mistake }
    }
  }

  first_open = try marks.find(:open)
  bounds = Bounds(marks)
  simplest_first = puzzle.clues.sorted_by(clue => clue.open_cells(bounds).size)
  step = next_step(solution, marks, simplest_first, generator.fiendish)
    else return Hint { cell: first_open, is_kept: solution[first_open], reason: :no_short_argument }

  cell = step.cells[0]
  otherwise = possible_counts(contrary(marks, cell, solution), step.clues)
  Hint { cell, is_kept: solution[cell], reason: :forced(step.clues, otherwise) }
}

// The counts that the last clue's strip could have, while any clue before it is met.
fn possible_counts(marks: Marks, clues: [Clue]) -> List<Int> {
  var supposed: List<Clue> = copy clues
  var counts = List<Int>()
  last = clues.size - 1
  for count in 0..=2 * clues[last].strip().row + 1 {
    supposed[last].count = count
    if find_fit(marks, supposed) is not none { counts.push(count) }
  }

  counts
}

pub fn Hint.clues(self) -> List<Clue> {
  if @reason is :forced(clues, _) { clues } else { [] }
}

// Says where to look, without giving the cell away.
pub fn Hint.nudge(self) -> Text {
  match @reason {
    :mistake => "At least one of your marks is wrong."
    :forced([clue], _) => "Look at strip {clue.name()}. It settles a cell by itself."
    :forced(clues, _) => "Weigh strips {clues.map(clue => clue.name()).join(" and ")} together."
    :no_short_argument => "There’s no short argument from here. It takes some trial and error."
  }
}

pub fn Hint.explanation(self) -> Text {
  name = "{scale_of(@cell).name} stencil’s {position_name(position_of(@cell))} cell"
  (right, wrong) = (mark_for(@is_kept).name, mark_for(not @is_kept).name)
  match @reason {
    :mistake => "The {name} should be {right}."
    :no_short_argument => "The {name} is {right}."
    :forced(clues, otherwise) => {
      last = clues[clues.size - 1]
      also = if clues.size > 1 { " and {clues[0].name()} had its {clues[0].count}" } else { "" }
      "If the {name} were {wrong}{also}, {last.name()} would have {shortfall(otherwise, last.count)}. "
        + "It has {last.count}, so that cell is {right}."
    }
  }
}

// Describes some counts, which are in order, by how they miss the one that's wanted.
fn shortfall(counts: [Int], wanted: Int) -> Text {
  if counts is [only] { return "exactly {only}" }
  match (counts.last_where(count => count < wanted), counts.first_where(count => count > wanted)) {
    (some(0), some(above)) => "either 0 or at least {above}"
    (some(below), some(above)) => "either at most {below} or at least {above}"
    (some(below), none) => "at most {below}"
    (none, some(above)) => "at least {above}"
    (none, none) => panic("a pair of strips is only used when neither is enough alone")
  }
}
