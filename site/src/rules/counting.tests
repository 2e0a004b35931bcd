import ./grid { tiles }
import ./samples { pascal, uneven }
import ./stencils { remains }

test "the rows of Pascal's triangle have the known numbers of entries that 3 doesn't divide" {
  counts = List.filled_by(14, row => Crossing(Strip { corner: :top, row }).count(pascal))
  expect counts == [1, 2, 3, 2, 4, 6, 3, 6, 9, 2, 4, 6, 4, 8]
}

test "A13 splits into the parts that were worked out by hand" {
  // They are 1 × 1 × 1, 1 × 1 × 4, 1 × 1 × 4 and 1 × 1 × 1.
  crossing = Crossing(Strip { corner: :top, row: 12 })
  expect crossing.parts.map(it => it.count(uneven)) == [1, 4, 4, 1]
  expect crossing.parts[1] == Part { large: [1, 3], middle: [11], small: [22, 23, 24, 25, 26] }
}

test "each part counts its own tiles, and each tile of the strip is in one part" (
  stencils: Stencils,
  strip: Strip,
) {
  parts = Crossing(strip).parts
  for one in parts {
    expect one.count(stencils) == tiles.count(tile => one.holds(tile) and remains(stencils, tile))
  }

  for tile in tiles {
    expect parts.count(one => one.holds(tile)) == if strip.holds(tile) { 1 } else { 0 }
  }
}
