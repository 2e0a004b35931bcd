// Why a strip's parts add up to its pieces. Each lemma factors one of the three sums in
// `pieces_in`, by induction on the positions that it runs over.
part of counting

spec fn large_factor(stencils: Stencils, strip: Strip, is_down: Bool, among: [Position]) -> Int {
  opaque
  among.count(p => crosses_large(strip, is_down, p) and stencils[cell_at(:large, p)])
}

spec fn middle_factor(
  stencils: Stencils,
  strip: Strip,
  is_turned: Bool,
  is_down: Bool,
  among: [Position],
) -> Int {
  opaque
  among.count(p => crosses_middle(strip, is_turned, is_down, p) and stencils[cell_at(:middle, p)])
}

spec fn small_factor(stencils: Stencils, strip: Strip, is_turned: Bool, among: [Position]) -> Int {
  opaque
  among.count(p => crosses_small(strip, is_turned, p) and stencils[cell_at(:small, p)])
}

// The strip's pieces inside one large triangle that it crosses, and that's kept.
spec fn pieces_in_large(stencils: Stencils, strip: Strip, is_down: Bool, among: [Position]) -> Int {
  middle_factor(stencils, strip, is_down, false, among) * small_factor(
    stencils, strip, is_down, positions,
  )
    + middle_factor(stencils, strip, is_down, true, among) * small_factor(
      stencils,
      strip,
      not is_down,
      positions,
    )
}

proof fn factor_small(
  stencils: Stencils,
  strip: Strip,
  large: Position,
  middle: Position,
  among: [Position],
) {
  spec is_reached = crosses_large(strip, points_down(large), large)
    and stencils[cell_at(:large, large)]
    and crosses_middle(strip, points_down(large), points_down(middle), middle)
    and stencils[cell_at(:middle, middle)]
  claim among.count(small => is_piece(stencils, strip, Tile { large, middle, small }))
    == if is_reached {
      small_factor(stencils, strip, points_down(large) != points_down(middle), among)
    } else {
      0
    }

  if among.size > 0 {
    factor_small(stencils, strip, large, middle, among[..among.size - 1])
  }
}

proof fn factor_middle(stencils: Stencils, strip: Strip, large: Position, among: [Position]) {
  spec is_reached =
    crosses_large(strip, points_down(large), large) and stencils[cell_at(:large, large)]
  claim among.sum(middle => positions.count(small => is_piece(stencils, strip, Tile {
    large,
    middle,
    small,
  }))) == if is_reached { pieces_in_large(stencils, strip, points_down(large), among) } else { 0 }

  if among.last() is some(middle) {
    factor_middle(stencils, strip, large, among[..among.size - 1])
    factor_small(stencils, strip, large, middle, positions)
  }
}

proof fn factor_large(stencils: Stencils, strip: Strip, among: [Position]) {
  claim among.sum(
    large => positions.sum(middle => positions.count(small => is_piece(stencils, strip, Tile {
      large,
      middle,
      small,
    })))
  )
    == large_factor(stencils, strip, false, among) * pieces_in_large(
      stencils, strip, false, positions,
    )
      + large_factor(stencils, strip, true, among) * pieces_in_large(
        stencils, strip, true, positions,
      )

  if among.last() is some(large) {
    factor_large(stencils, strip, among[..among.size - 1])
    factor_middle(stencils, strip, large, positions)
  }
}

proof fn groups_give_factors(
  stencils: Stencils,
  strip: Strip,
  large_down: Bool,
  middle_down: Bool,
  among: [Position],
) {
  require among.size <= 9

  spec large = among.filter(p => crosses_large(strip, large_down, p))
  spec middle = among.filter(p => crosses_middle(strip, large_down, middle_down, p))
  spec small = among.filter(p => crosses_small(strip, large_down != middle_down, p))
  claim kept_among(stencils, cells_at(:large, large))
    == large_factor(stencils, strip, large_down, among)
  claim kept_among(stencils, cells_at(:middle, middle))
    == middle_factor(stencils, strip, large_down, middle_down, among)
  claim kept_among(stencils, cells_at(:small, small))
    == small_factor(stencils, strip, large_down != middle_down, among)
}

proof fn part_is_product(stencils: Stencils, strip: Strip, large_down: Bool, middle_down: Bool) {
  claim part_of(strip, large_down, middle_down).count(stencils)
    == large_factor(stencils, strip, large_down, positions)
      * middle_factor(stencils, strip, large_down, middle_down, positions)
      * small_factor(stencils, strip, large_down != middle_down, positions)

  groups_give_factors(stencils, strip, large_down, middle_down, positions)
}

proof fn parts_add_up(stencils: Stencils, strip: Strip) {
  claim total(parts_of(strip), stencils) == pieces_in(stencils, strip)

  factor_large(stencils, strip, positions)
  part_is_product(stencils, strip, false, false)
  part_is_product(stencils, strip, false, true)
  part_is_product(stencils, strip, true, false)
  part_is_product(stencils, strip, true, true)
}

proof fn group_grows(fewer: Stencils, more: Stencils, cells: [Cell]) {
  require is_within(fewer, more)
  claim kept_among(fewer, cells) <= kept_among(more, cells)
}

pub proof fn part_grows(fewer: Stencils, more: Stencils, one: Part) {
  require is_within(fewer, more)
  claim one.count(fewer) <= one.count(more)

  // None of the three factors shrinks, so their product doesn't.
  group_grows(fewer, more, one.large)
  group_grows(fewer, more, one.middle)
  group_grows(fewer, more, one.small)  // The prover can do without this one.
}
