import ./clue { strips_of }
import ./grid { strips }
import ./puzzle { Puzzle }
import ./samples { pascal, top_row }

const one_strip = Effort { open_cells: 9 }

test "a piece at the tip settles a cell of each stencil" {
  step = next_step(pascal, blank, [top_row(0, 1)], one_strip) else panic("there's a step")
  expect step.cells == [0, 9, 18]
}

test "a step settles only what's forced" {
  // Two of A2's three tiles remain, but it doesn't say which.
  step = next_step(pascal, blank, [top_row(1, 2)], one_strip) else panic("there's a step")
  expect step.cells == [0, 9]
}

test "a step with too many open cells is passed over" {
  expect next_step(pascal, blank, [top_row(1, 2)], Effort { open_cells: 5 }) is not none
  expect next_step(pascal, blank, [top_row(1, 2)], Effort { open_cells: 4 }) is none
}

test "the solver gets stuck on too few clues" {
  expect clues_needed(pascal, [top_row(0, 1), top_row(1, 2)], one_strip) is none
}

test "Pascal's triangle takes a pair of strips, and the clues that solve it make a puzzle" {
  // Kept and cut cells alternate round its stencil's center, so no band there is full or empty.
  all = strips.map(strip => Clue(pascal, strip))
  expect clues_needed(pascal, all, one_strip) is none
  needed =
    clues_needed(pascal, all, Effort { ..one_strip, may_pair: true }) else panic("it can be solved")
  expect needed.size < 27
  expect Puzzle.of(pascal, strips_of(needed)) is not none
}
