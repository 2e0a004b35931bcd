// Hints: the next cell to mark, and the reason for it.
import ./clue { Clue, fits }
import ./deduction {
  Step, contrary, forces, forces_no_cell, is_one_or_two_of, is_sound, next_step, no_one_clue_helps,
}
import ./efforts { hint_effort }
import ./grid { position_name }
import ./marks { Bounds, Marks, agrees, blank, mark_for }
import ./puzzle { Puzzle }
import ./search { find_fit }
import ./stencils { Cell, Stencils, pieces_in, position_of, scale_of }
import ./tally { span_of, standing_of }

pub type Reason =
  | mistake
  // With the cell the other way, the last of the clues could only have a count in `otherwise`.
  | forced(clues: List<Clue>, otherwise: List<Int>)
  | no_short_argument

pub data Hint { cell: Cell, is_kept: Bool, reason: Reason }

pub fn hint_for(puzzle: Puzzle, marks: Marks) -> Hint? {
  // There's a hint until the puzzle is solved, and following it always puts one more cell right.
  claim (result is none) == every cell in 0..27 { marks[cell] == mark_for(puzzle.solution[cell]) }
  claim if result is some(hint) {
    hint.is_kept == puzzle.solution[hint.cell] and marks[hint.cell] != mark_for(hint.is_kept)
  }

  // It never reasons from a wrong mark, or blames a player who has made none.
  claim if result is some(hint) { (hint.reason is :mistake) != agrees(marks, puzzle.solution) }

  // It names one or two of the puzzle's own counts, and they're enough to settle its cell.
  claim if result is some(hint) and hint.reason is :forced(clues, _) {
    is_one_or_two_of(clues, puzzle.clues) and forces(marks, clues, hint.cell, puzzle.solution)
  }

  // It lists just the counts that the last strip could have with the cell the other way.
  claim if result is some(hint) and hint.reason is :forced(clues, otherwise) {
    every count: Int {
      otherwise.has(count) == could_have(contrary(marks, hint.cell, puzzle.solution), clues, count)
    }
  }

  // There's one to quote, and the pin's count isn't among them, or the argument would show nothing.
  claim if result is some(hint) and hint.reason is :forced(clues, otherwise) {
    otherwise.size > 0 and not otherwise.has(clues[clues.size - 1].count)
  }

  // It doesn't give up on an argument while a strip with up to nine open cells settles one.
  claim if result is some(hint) and hint.reason is :no_short_argument {
    no_one_clue_helps(puzzle.clues, marks, puzzle.solution, 9)
  }

  // Nor while a wrong mark would at once make some pin too many or too few.
  claim if result is some(hint) and hint.reason is :no_short_argument {
    every clue in puzzle.clues {
      every cell in 0..27 { not is_plain(clue, cell, marks, puzzle.solution) }
    }
  }

  solution = puzzle.solution
  for cell in 0..27 {
    if marks[cell] == mark_for(not solution[cell]) {
      return Hint { cell, is_kept: solution[cell], reason: :mistake }
    }
  }

  first_open = try marks.find(:open)
  bounds = Bounds(marks)
  simplest_first = puzzle.clues.sorted_by(clue => clue.open_cells(bounds).size)
  step = next_step(solution, marks, simplest_first, hint_effort)
    else plain_step(solution, marks, simplest_first)
    else return Hint { cell: first_open, is_kept: solution[first_open], reason: :no_short_argument }

  cell = step.cells[0]
  proof has_an_alternative(marks, step.clues, cell, solution)
  otherwise = possible_counts(contrary(marks, cell, solution), step.clues)
  Hint { cell, is_kept: solution[cell], reason: :forced(step.clues, otherwise) }
}

// A step is plain when marking an open cell the wrong way makes a pin too many or too few.
spec fn is_plain(clue: Clue, cell: Cell, marks: Marks, solution: Stencils) -> Bool {
  marks[cell] == :open and standing_of(clue, contrary(marks, cell, solution)) is :over | :under
}

// Such a step takes no search, so it doesn't matter how many open cells its strip has.
fn plain_step(solution: Stencils, marks: Marks, clues: [Clue]) -> Step? {
  claim if result is some(step) { is_sound(step, marks, solution) }
  claim if result is some(step) { step.clues is [clue] and clues.has(clue) }
  claim (result is none) == every clue in clues {
    every cell in 0..27 { not is_plain(clue, cell, marks, solution) }
  }

  for clue in clues {
    for cell in 0..27 {
      if marks[cell] != :open { continue }
      if standing_of(clue, contrary(marks, cell, solution)) is :over | :under {
        return Step { clues: [clue], cells: [cell] }
      }
    }
  }

  none
}

// Some way of finishing the marks gives the last clue's strip this count, and meets any before it.
spec fn could_have(marks: Marks, clues: [Clue], count: Int) -> Bool {
  last = clues.last() else return false
  any stencils: Stencils {
    agrees(marks, stencils)
      and fits(stencils, clues[..clues.size - 1])
      and pieces_in(stencils, last.strip()) == count
  }
}

// The first clue of a pair doesn't force the cell alone, so it can be met with the cell either way.
proof fn has_an_alternative(marks: Marks, clues: [Clue], cell: Cell, solution: Stencils) {
  spec supposed = contrary(marks, cell, solution)

  require agrees(marks, solution) and fits(solution, clues) and marks[cell] == :open
  require clues.size == 1
    or (clues.size == 2 and deduction.settles_nothing(clues[0], marks, solution))

  claim any count: Int { could_have(supposed, clues, count) }

  if clues.size == 2 { forces_no_cell(clues[0], marks, cell, solution) }
  prove agrees(supposed, Bounds(supposed).least)
  if find_fit(supposed, clues[..clues.size - 1]) is some(other) {
    prove could_have(supposed, clues, clues[clues.size - 1].crossing.count(other))
  }
}

fn possible_counts(marks: Marks, clues: [Clue]) -> List<Int> {
  require clues.size > 0
  claim every count: Int { result.has(count) == could_have(marks, clues, count) }

  var counts = List<Int>()
  span = span_of(clues[clues.size - 1], marks)
  for count in span.least..=span.most {
    if is_possible(marks, clues, count) { counts.push(count) }
  }

  counts
}

fn is_possible(marks: Marks, clues: [Clue], count: Int) -> Bool {
  require clues.size > 0
  claim result == could_have(marks, clues, count)

  var supposed: List<Clue> = copy clues
  supposed[clues.size - 1].count = count
  find_fit(marks, supposed) is not none
}

// The marks of someone who started from blank, and has followed this many hints.
spec fn after_hints(puzzle: Puzzle, taken: Int) -> Marks {
  if taken <= 0 { return blank }
  marks = after_hints(puzzle, taken - 1)
  hint = hint_for(puzzle, marks) else return marks
  marks.with_item_at(hint.cell, mark_for(hint.is_kept))
}

// Whether someone who follows only hints is ever told that there's no short argument.
pub fn takes_trial_and_error(puzzle: Puzzle) -> Bool {
  claim result == any taken in 0..27 {
    hint_for(puzzle, after_hints(puzzle, taken)) is some(hint) and hint.reason is :no_short_argument
  }

  // If not, hints solve the puzzle with a reason for every cell.
  claim result or every taken in 0..27 {
    hint_for(puzzle, after_hints(puzzle, taken)) is some(hint) and hint.reason is :forced(_, _)
  }

  claim result or every cell in 0..27 {
    after_hints(puzzle, 27)[cell] == mark_for(puzzle.solution[cell])
  }

  var marks = blank
  for taken in 0..27 {
    invariant marks == after_hints(puzzle, taken) and agrees(marks, puzzle.solution)
    invariant marks.count(mark => mark == :open) == 27 - taken

    hint = hint_for(puzzle, marks) else panic("each hint marks only one cell")
    if hint.reason is :no_short_argument { return true }
    marks[hint.cell] = mark_for(hint.is_kept)
  }

  false
}

pub fn Hint.clues(self) -> List<Clue> {
  if @reason is :forced(clues, _) { clues } else { [] }
}

// Says where to look, without giving the cell away.
pub fn Hint.nudge(self) -> Text {
  match @reason {
    :mistake => "At least one of your marks is wrong."
    :forced([clue], _) => "Look at strip {clue.name()}. It settles a cell by itself."
    :forced(clues, _) => "Weigh strips {clues.map(clue => clue.name()).join(" and ")} together."
    :no_short_argument => "There’s no short argument from here. It takes some trial and error."
  }
}

pub fn Hint.explanation(self) -> Text {
  name = "{scale_of(@cell).name} stencil’s {position_name(position_of(@cell))} cell"
  (right, wrong) = (mark_for(@is_kept).name, mark_for(not @is_kept).name)
  match @reason {
    :mistake => "The {name} should be {right}."
    :no_short_argument => "The {name} is {right}."
    :forced(clues, otherwise) => {
      last = clues[clues.size - 1]
      also = if clues.size > 1 { " and {clues[0].name()} had its {clues[0].count}" } else { "" }
      instead = shortfall(otherwise, last.count).text()
      "If the {name} were {wrong}{also}, {last.name()} would have {instead}. "
        + "It has {last.count}, so that cell is {right}."
    }
  }
}

// How a hint's sentence sums up the counts that a strip could have.
type Shortfall = exactly(Int) | at_most(Int) | at_least(Int) | outside(below: Int, above: Int)

spec fn allows(summary: Shortfall, count: Int) -> Bool {
  match summary {
    :exactly(only) => count == only
    :at_most(below) => count <= below
    :at_least(above) => count >= above
    :outside(below, above) => count <= below or count >= above
  }
}

fn Shortfall.text(self) -> Text {
  match self {
    :exactly(only) => "exactly {only}"
    :at_most(below) => "at most {below}"
    :at_least(above) => "at least {above}"
    :outside(0, above) => "either 0 or at least {above}"
    :outside(below, above) => "either at most {below} or at least {above}"
  }
}

// Describes some counts by how they miss the one that's wanted.
fn shortfall(counts: [Int], wanted: Int) -> Shortfall {
  require counts.size > 0 and not counts.has(wanted)
  claim every count in counts { allows(result, count) }
  claim not allows(result, wanted)

  if counts is [only] { return :exactly(only) }
  match (
    counts.filter(count => count < wanted).max(),
    counts.filter(count => count > wanted).min(),
  ) {
    (some(below), some(above)) => :outside(below, above)
    (some(below), none) => :at_most(below)
    (none, some(above)) => :at_least(above)
    (none, none) => panic("there's a count, and it isn't the one that's wanted")
  }
}
