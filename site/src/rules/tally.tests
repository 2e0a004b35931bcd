import ./grid { strips, tiles }
import ./marks { blank }
import ./samples { top_row, uneven }

test "a strip's span narrows as its cells are marked" {
  var marks = blank
  expect span_of(top_row(1, 2), marks).text() == "0–3"
  for cell in [0, 9, 19] { marks[cell] = :kept }
  marks[20] = :cut
  expect span_of(top_row(1, 2), marks).text() == "1–2"
  expect [0, 1, 2, 3].map(count => standing_of(top_row(1, count), marks))
    == [:over, :pending, :pending, :under]
  marks[21] = :kept
  expect span_of(top_row(1, 2), marks).text() == "2"
  expect standing_of(top_row(1, 2), marks) == :met
}

test "a split has no row without tiles" {
  for strip in strips {
    for share in shares_of(Clue(uneven, strip), uneven) {
      expect tiles.any(tile => share.part.holds(tile))
    }
  }
}
