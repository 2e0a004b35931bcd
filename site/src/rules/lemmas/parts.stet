// Why the parts divide a strip's tiles between them, and why each one's product counts its own.
part of counting

proof fn groups_hold_crossed(strip: Strip, large_down: Bool, middle_down: Bool) {
  spec one = part_of(strip, large_down, middle_down)
  claim every p: Position {
    one.large.has(cell_at(:large, p)) == crosses_large(strip, large_down, p)
  }

  claim every p: Position {
    one.middle.has(cell_at(:middle, p)) == crosses_middle(strip, large_down, middle_down, p)
  }

  claim every p: Position {
    one.small.has(cell_at(:small, p)) == crosses_small(strip, large_down != middle_down, p)
  }
}

proof fn part_holds(strip: Strip, large_down: Bool, middle_down: Bool, tile: Tile) {
  claim part_of(strip, large_down, middle_down).holds(tile)
    == (strip.holds(tile)
      and points_down(tile.large) == large_down
      and points_down(tile.middle) == middle_down)

  groups_hold_crossed(strip, large_down, middle_down)
}

spec fn keeps(stencils: Stencils, one: Part, scale: Scale, position: Position) -> Bool {
  one.cells(scale).has(cell_at(scale, position)) and stencils[cell_at(scale, position)]
}

spec fn own_factor(stencils: Stencils, one: Part, scale: Scale, among: [Position]) -> Int {
  opaque
  among.count(p => keeps(stencils, one, scale, p))
}

// These three factor the sums in `pieces_in_part`, from the innermost out.
proof fn own_small(
  stencils: Stencils,
  one: Part,
  large: Position,
  middle: Position,
  among: [Position],
) {
  spec is_reached = keeps(stencils, one, :large, large) and keeps(stencils, one, :middle, middle)
  claim among.count(small => is_piece_of(stencils, one, Tile { large, middle, small }))
    == if is_reached { own_factor(stencils, one, :small, among) } else { 0 }

  if among.size > 0 {
    own_small(stencils, one, large, middle, among[..among.size - 1])
  }
}

proof fn own_middle(stencils: Stencils, one: Part, large: Position, among: [Position]) {
  spec inside =
    own_factor(stencils, one, :middle, among) * own_factor(stencils, one, :small, positions)
  claim among.sum(middle => positions.count(small => is_piece_of(stencils, one, Tile {
    large,
    middle,
    small,
  }))) == if keeps(stencils, one, :large, large) { inside } else { 0 }

  if among.last() is some(middle) {
    own_middle(stencils, one, large, among[..among.size - 1])
    own_small(stencils, one, large, middle, positions)
  }
}

proof fn own_large(stencils: Stencils, one: Part, among: [Position]) {
  spec inside =
    own_factor(stencils, one, :middle, positions) * own_factor(stencils, one, :small, positions)
  claim among.sum(
    large => positions.sum(middle => positions.count(small => is_piece_of(stencils, one, Tile {
      large,
      middle,
      small,
    })))
  ) == own_factor(stencils, one, :large, among) * inside

  if among.last() is some(large) {
    own_large(stencils, one, among[..among.size - 1])
    own_middle(stencils, one, large, positions)
  }
}

proof fn part_counts_its_own(
  stencils: Stencils,
  strip: Strip,
  large_down: Bool,
  middle_down: Bool,
) {
  spec one = part_of(strip, large_down, middle_down)
  claim one.count(stencils) == pieces_in_part(stencils, one)

  own_large(stencils, one, positions)
  part_is_product(stencils, strip, large_down, middle_down)
  groups_hold_crossed(strip, large_down, middle_down)
  prove own_factor(stencils, one, :large, positions)
    == large_factor(stencils, strip, large_down, positions)
  prove own_factor(stencils, one, :middle, positions)
    == middle_factor(stencils, strip, large_down, middle_down, positions)
  prove own_factor(stencils, one, :small, positions)
    == small_factor(stencils, strip, large_down != middle_down, positions)
}
