import ./grid { strips }
import ./samples { pascal, uneven }
import ./stencils { stencils_from }

test "all 81 counts make a puzzle of most stencils" {
  expect Puzzle.of(pascal, strips) is not none
  expect Puzzle.of(uneven, strips) is not none
}

test "too few counts don't make a puzzle" {
  expect Puzzle.of(uneven, []) is none

  // Level strips can't tell a lace from its mirror image.
  expect Puzzle.of(uneven, strips.filter(strip => strip.corner == :top)) is none
}

test "an empty stencil doesn't make a puzzle" {
  expect Puzzle.of(stencils_from("######### ......... #########"), strips) is none
}

test "some stencils have a twin that no strip tells apart" {
  // Each band that meets the small stencil's central hexagon has one of any two opposite cells.
  opposite_holes = stencils_from("######### ######### ##.###.##")
  expect Puzzle.of(opposite_holes, strips) is none
}
