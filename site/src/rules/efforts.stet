// Every limit on how much thought one step of a puzzle may take.
import ./deduction { Effort }
import ./level { FairLevel }

// These three define the levels and the hints, and README.md gives them as rules. The claims in
// level.stet and hints.stet spell the numbers out again, so that a slip here can't pass.

pub const gentle_open_cells = 5
pub const tricky_open_cells = 9
pub const hint_effort = Effort { open_cells: 9, may_pair: true }

// These four are frozen. They chose the pins of the book's puzzles, and the first and third choose
// those of a plain link each time that it's opened. So they stay, even if the levels are changed.

pub const frozen_gentle = Effort { open_cells: 5 }

// The book was made with eight, though the level allows nine. Its Tricky puzzles are within both.
pub const frozen_tricky = Effort { open_cells: 8 }
pub const frozen_fiendish = Effort { open_cells: 9, may_pair: true }
const frozen_any_one_strip = Effort { open_cells: 27 }

// The generator aims for a puzzle that one effort solves, and perhaps that a lesser one can't.
pub data Recipe { enough: Effort, too_little: Effort? = none }

// These made the book, so they're frozen too.
pub table book_recipe(level: FairLevel) -> Recipe {
  :gentle          => Recipe { enough: frozen_gentle }
  :tricky          => Recipe { enough: frozen_tricky, too_little: frozen_gentle }
  :fiendish        => Recipe { enough: frozen_fiendish, too_little: frozen_any_one_strip }
  :trial_and_error => panic("it isn't a FairLevel")
}

// This is free to change, since a dealt link names its pins, and its level is checked. A dealt
// Fiendish puzzle only has to be harder than Tricky, where one in the book needs a pair of strips.
pub fn deal_recipe(level: FairLevel) -> Recipe {
  if level != :fiendish { return book_recipe(level) }
  Recipe { ..book_recipe(level), too_little: Effort { open_cells: tricky_open_cells } }
}
