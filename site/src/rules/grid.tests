expect Set.of(tiles).size == 729
expect Set.of(strips).size == 81

test "strips grow by two tiles a row, from one at the corner" {
  for strip in strips {
    expect tiles.count(tile => strip.holds(tile)) == 2 * strip.row + 1
  }
}

fn strips_through(tile: Tile) -> List<Text> {
  strips.filter(strip => strip.holds(tile)).map(strip => strip.name())
}

test "each family of strips starts at its own corner" {
  expect strips_through(Tile { large: 0, middle: 0, small: 0 }) == ["A1", "B27", "C27"]
  expect strips_through(Tile { large: 8, middle: 8, small: 8 }) == ["A27", "B1", "C27"]
  expect strips_through(Tile { large: 4, middle: 4, small: 4 }) == ["A27", "B27", "C1"]
}

test "in a triangle that points down, a stencil is turned and not mirrored" {
  // The stencil's top lands at the bottom, and its left corner at the upper right.
  expect strips_through(Tile { large: 2, middle: 0, small: 0 }) == ["A18", "B19", "C19"]
  expect strips_through(Tile { large: 2, middle: 4, small: 4 }) == ["A10", "B19", "C27"]
}
