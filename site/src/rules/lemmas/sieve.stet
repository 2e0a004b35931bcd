// Why patterns stand for all stencils, and why their factors make a strip's count.
part of sieve

spec fn pattern_of(stencils: Stencils, scale: Scale) -> Pattern {
  opaque

  claim every cell: Cell {
    scale_of(cell) != scale or keeps(result, cell) == stencils[cell]
  }

  first = cell_at(scale, 0)
  Int(stencils[first])
    + 2 * Int(stencils[first + 1])
    + 4 * Int(stencils[first + 2])
    + 8 * Int(stencils[first + 3])
    + 16 * Int(stencils[first + 4])
    + 32 * Int(stencils[first + 5])
    + 64 * Int(stencils[first + 6])
    + 128 * Int(stencils[first + 7])
    + 256 * Int(stencils[first + 8])
}

proof fn has_patterns(stencils: Stencils) {
  claim stencils_of(
    pattern_of(stencils, :large),
    pattern_of(stencils, :middle),
    pattern_of(stencils, :small),
  ) == stencils
}

proof fn same_cells_same_pattern(a: Pattern, b: Pattern, scale: Scale) {
  require every position in 0..9 {
    keeps(a, cell_at(scale, position)) == keeps(b, cell_at(scale, position))
  }

  claim a == b
}

proof fn patterns_come_back(large: Pattern, middle: Pattern, small: Pattern) {
  spec stencils = stencils_of(large, middle, small)
  claim pattern_of(stencils, :large) == large
    and pattern_of(stencils, :middle) == middle
    and pattern_of(stencils, :small) == small

  // Each stencil keeps the same cells as the pattern that it was made from.
  same_cells_same_pattern(pattern_of(stencils, :large), large, :large)
  same_cells_same_pattern(pattern_of(stencils, :middle), middle, :middle)
  same_cells_same_pattern(pattern_of(stencils, :small), small, :small)
}

spec fn factors_in(stencils: Stencils, scale: Scale, clue: Clue) -> Factors {
  factors_of(pattern_of(stencils, scale), scale, clue)
}

proof fn factors_count_kept_cells(stencils: Stencils, scale: Scale, clue: Clue) {
  claim every at in 0..4 {
    factors_in(stencils, scale, clue)[at]
      == kept_among(stencils, clue.crossing.parts[at].cells(scale))
  }

  groups_keep_to_their_stencils(clue.crossing, scale)
}

spec fn counts_rightly(stencils: Stencils, clue: Clue) -> Bool {
  large = times(ones, factors_in(stencils, :large, clue))
  middle = times(large, factors_in(stencils, :middle, clue))
  small = times(ones, factors_in(stencils, :small, clue))
  pieces_in(stencils, clue.strip()) == count_from(middle, small)
}

proof fn factors_make_the_count(stencils: Stencils, clue: Clue) {
  claim counts_rightly(stencils, clue)

  factors_count_kept_cells(stencils, :large, clue)
  factors_count_kept_cells(stencils, :middle, clue)
  factors_count_kept_cells(stencils, :small, clue)
}

// Narrowing the small patterns to those that are `left` takes the place of the first clue.
proof fn keeps_what_fits(
  large: Kind,
  middle: Kind,
  kinds: [Kind],
  smalls: [Pattern],
  left: [Pattern],
  clues: [Clue],
) {
  require clues.size > 0

  spec clue = clues[0]

  require every pattern in large.patterns {
    times(ones, factors_of(pattern, :large, clue)) == large.products
  }

  require every pattern in middle.patterns {
    times(large.products, factors_of(pattern, :middle, clue)) == middle.products
  }

  require are_kinds_of(kinds, smalls, :small, clue, ones)
  require left == making(clue, middle.products, kinds)

  claim every other: Stencils {
    (is_among(other, large.patterns, middle.patterns, smalls) and fits(other, clues))
      == (is_among(other, large.patterns, middle.patterns, left) and fits(other, clues[1..]))
  }

  prove every pattern: Pattern {
    left.has(pattern)
      == (smalls.has(pattern)
        and count_from(middle.products, times(ones, factors_of(pattern, :small, clue)))
          == clue.count)
  }

  prove every other: Stencils {
    if is_among(other, large.patterns, middle.patterns, smalls) {
      left.has(pattern_of(other, :small)) == (pieces_in(other, clue.strip()) == clue.count)
    }
  } by {
    factors_make_the_count(other, clue)
  }
}
