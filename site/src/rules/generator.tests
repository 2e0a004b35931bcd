import ./stencils { stencils_from }

test "a design makes a puzzle just when all 81 counts would" (stencils: Stencils) {
  made = puzzle_for(stencils)
  expect (made is none) == (Puzzle.of(stencils, strips) is none)
  if made is some(puzzle) { expect puzzle.solution == stencils }
}

test "the fullest and the barest designs make puzzles" {
  expect puzzle_for([true; 27]) is not none
  expect puzzle_for(stencils_from("..#...... .....#... .......#.")) is not none
  expect puzzle_for([false; 27]) is none
}
