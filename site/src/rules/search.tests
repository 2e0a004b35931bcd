import ./grid { Strip, tiles }
import ./marks { blank, marks_of }
import ./samples { top_row }
import ./stencils { remains }

test "a count that's in reach can still be impossible" {
  // A5 has up to three middle triangles, which all hold the same number of pieces, up to three.
  possible = List
    .filled_by(11, count => count)
    .filter(count => find_fit(blank, [top_row(4, count)]) is not none)
  expect possible == [0, 1, 2, 3, 4, 6, 9]
}

test "the search agrees with trying every way to finish the marks" (
  start: Stencils,
  open: [Cell; 4],
  chosen: [Strip; 2],
  error: Bool,
) {
  var marks = marks_of(start)
  for cell in open { marks[cell] = :open }
  var clues = chosen.map(strip => Clue(start, strip))
  if error { clues[0].count += 1 }

  var can_fit = false
  for choice in 0..16 {
    var stencils = copy start
    for bit, cell in open { stencils[cell] = ((choice >> bit) & 1) == 1 }
    pieces = tiles.filter(tile => remains(stencils, tile))
    if clues.all(clue => pieces.count(tile => clue.strip().holds(tile)) == clue.count) {
      can_fit = true
    }
  }

  expect (find_fit(marks, clues) is not none) == can_fit
}
