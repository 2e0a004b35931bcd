import ./marks { blank }
import ./samples { top_row }

test "cells behind a cut one no longer matter" {
  var marks = blank
  expect top_row(1, 0).open_cells(Bounds(marks)) == [0, 9, 19, 20, 21]
  marks[9] = :cut
  expect top_row(1, 0).open_cells(Bounds(marks)).is_empty()
}
