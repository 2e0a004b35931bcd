// How far the player has got with a puzzle, whether it's in the book or beyond it.
import ./progress { Record }
import ./rules/stencils { Scale, Stencils, scale_of }

pub type Stage = new | begun | found(lace: Stencils)

pub fn Stage.word(self) -> Text {
  match self {
    :new => "new"
    :begun => "begun"
    :found(_) => "found"
  }
}

pub fn stage_of(record: Record, solution: Stencils, given: [Scale] = []) -> Stage {
  // A puzzle is found just when its own lace was saved, and no other lace is ever shown for it.
  claim (result is :found(_)) == (record.found == solution)
  claim if result is :found(lace) { lace == solution }

  // Otherwise it's begun just when it has a mark outside the given stencils.
  claim (result == :begun)
    == (record.found != solution
      and record.marks is some(marks)
      and any cell in 0..27 { marks[cell] != :open and not given.has(scale_of(cell)) })

  // A save may have been written by hand, so its lace only counts if it's the puzzle's own.
  if record.found == solution { return :found(solution) }
  marks = record.marks else return :new

  // Saved marks include the given stencils, which aren't the player's own.
  for cell, mark in marks {
    if mark != :open and not given.has(scale_of(cell)) { return :begun }
  }

  :new
}
