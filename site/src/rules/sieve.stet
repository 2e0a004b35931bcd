// Decides whether some counts have only one answer, in good time whichever strips they're on.
//
// search.stet marks a cell at a time, and a long strip tells it little until most are marked. This
// takes a count at a time. It sorts the large and middle stencils' patterns into the few kinds that
// the strip can tell apart, and goes on with each pair of kinds and the small patterns that make
// the count with them.
import ./clue { Clue, fits }
import ./counting { groups_keep_to_their_stencils, kept_among }
import ./stencils { Cell, Scale, Stencils, cell_at, scale_of, pieces_in, position_of }

part lemmas/sieve

// One stencil, with a bit for each position that it keeps.
type Pattern = Int where 0 <= it < 512

const all_patterns: List<Pattern> = List.filled_by(512, i => i)

fn keeps(pattern: Pattern, cell: Cell) -> Bool { ((pattern >> position_of(cell)) & 1) == 1 }

fn stencils_of(large: Pattern, middle: Pattern, small: Pattern) -> Stencils {
  claim every cell in 0..27 {
    result[cell] == keeps([large, middle, small][cell / 9], cell)
  }

  var stencils = [false; 27]
  for cell in 0..27 {
    stencils[cell] = keeps([large, middle, small][cell / 9], cell)
  }

  stencils
}

// What one stencil gives to each of a strip's four products.
type Factors = [Int; 4]

fn factors_of(pattern: Pattern, scale: Scale, clue: Clue) -> Factors {
  claim every at in 0..4 {
    result[at] == clue.crossing.parts[at].cells(scale).count(cell => keeps(pattern, cell))
  }

  var factors = [0; 4]
  for at, one in clue.crossing.parts {
    factors[at] = one.cells(scale).count(cell => keeps(pattern, cell))
  }

  factors
}

fn are_at_most(factors: Factors, most: Int) -> Bool { factors.all(it => 0 <= it <= most) }

const ones: Factors = [1; 4]

fn times(a: Factors, b: Factors) -> Factors { [a[0] * b[0], a[1] * b[1], a[2] * b[2], a[3] * b[3]] }

fn count_from(a: Factors, b: Factors) -> Int {
  a[0] * b[0] + a[1] * b[1] + a[2] * b[2] + a[3] * b[3]
}

// Patterns that a strip can't tell apart, since they bring its products to the same values.
data Kind { products: Factors, patterns: List<Pattern> }

spec fn are_kinds_of(
  kinds: [Kind],
  patterns: [Pattern],
  scale: Scale,
  clue: Clue,
  so_far: Factors,
) -> Bool {
  (every pattern in patterns {
    any kind in kinds { kind.patterns.has(pattern) }
  })
    and every kind in kinds {
      every pattern in kind.patterns {
        patterns.has(pattern) and times(so_far, factors_of(pattern, scale, clue)) == kind.products
      }
    }
}

// Where a product is 0 so far, patterns stay together whatever their factor is. Without that, a
// sparse lace's many counts of 0 would break the kinds up for nothing.
fn kinds_of(patterns: [Pattern], scale: Scale, clue: Clue, so_far: Factors) -> List<Kind> {
  require are_at_most(so_far, 9)
  claim are_kinds_of(result, patterns, scale, clue, so_far)
  claim result.size <= patterns.size
  claim every kind in result {
    kind.patterns.size <= patterns.size
      and are_at_most(kind.products, if so_far == ones { 9 } else { 81 })
  }

  var kinds = List<Kind>()
  for done, pattern in patterns {
    invariant are_kinds_of(kinds, patterns[..done], scale, clue, so_far)
    invariant kinds.size <= done
    invariant every kind in kinds {
      kind.patterns.size <= done and are_at_most(kind.products, if so_far == ones { 9 } else { 81 })
    }

    products = times(so_far, factors_of(pattern, scale, clue))
    if kinds.find_where(kind => kind.products == products) is some(at) {
      kinds[at].patterns.push(pattern)
    } else {
      kinds.push(Kind { products, patterns: [pattern] })
    }
  }

  kinds
}

// The small patterns that make the clue's count, with the products so far.
fn making(clue: Clue, so_far: Factors, kinds: [Kind]) -> List<Pattern> {
  claim every pattern: Pattern {
    result.has(pattern) == any kind in kinds {
      kind.patterns.has(pattern) and count_from(so_far, kind.products) == clue.count
    }
  }

  var patterns = List<Pattern>()
  for kind in kinds {
    if count_from(so_far, kind.products) == clue.count { patterns.extend(kind.patterns) }
  }

  patterns
}

// Whether any stencils but the solution fit the clues. Unlike `search_for_rival` in puzzle.stet,
// it doesn't say which. The tests compare the two.
pub fn has_rival(solution: Stencils, clues: [Clue]) -> Bool {
  claim result == any other: Stencils { other != solution and fits(other, clues) }
  claim terminates
  claim never panics except ["deep recursion"]

  // Starting with the counts that let least through leaves least for the others to sort.
  ranked = clues.map(clue => (ways_to_meet(clue), clue)).sorted_by(it => it.0).map(it => it.1)
  prove every other: Stencils { fits(other, ranked) == fits(other, clues) }
  prove every pattern: Pattern { all_patterns.has(pattern) } by {
    prove all_patterns[pattern] == pattern
  }

  has_rival_among(all_patterns, all_patterns, all_patterns, ranked, solution)
}

spec fn is_among(
  stencils: Stencils,
  larges: [Pattern],
  middles: [Pattern],
  smalls: [Pattern],
) -> Bool {
  larges.has(pattern_of(stencils, :large))
    and middles.has(pattern_of(stencils, :middle))
    and smalls.has(pattern_of(stencils, :small))
}

spec fn rules_out(
  larges: [Pattern],
  middles: [Pattern],
  smalls: [Pattern],
  clues: [Clue],
  solution: Stencils,
) -> Bool {
  every other: Stencils {
    if is_among(other, larges, middles, smalls) and fits(other, clues) { other == solution }
  }
}

fn has_rival_among(
  larges: [Pattern],
  middles: [Pattern],
  smalls: [Pattern],
  clues: [Clue],
  solution: Stencils,
) -> Bool {
  claim result != rules_out(larges, middles, smalls, clues, solution)

  clue = clues.first() else return has_another(larges, middles, smalls, solution)
  large_kinds = kinds_of(larges, :large, clue, ones)
  small_kinds = kinds_of(smalls, :small, clue, ones)
  for i, large in large_kinds {
    invariant every done in large_kinds[..i] {
      rules_out(done.patterns, middles, smalls, clues, solution)
    }

    middle_kinds = kinds_of(middles, :middle, clue, large.products)
    for j, middle in middle_kinds {
      invariant every done in middle_kinds[..j] {
        rules_out(large.patterns, done.patterns, smalls, clues, solution)
      }

      left = making(clue, middle.products, small_kinds)
      proof keeps_what_fits(large, middle, small_kinds, smalls, left, clues)
      if left.is_empty() { continue }
      if has_rival_among(large.patterns, middle.patterns, left, clues[1..], solution) {
        return true
      }
    }
  }

  false
}

fn has_another(
  larges: [Pattern],
  middles: [Pattern],
  smalls: [Pattern],
  solution: Stencils,
) -> Bool {
  claim result == any other: Stencils {
    is_among(other, larges, middles, smalls) and other != solution
  }

  prove every other: Stencils {
    stencils_of(pattern_of(other, :large), pattern_of(other, :middle), pattern_of(other, :small))
      == other
  } by {
    has_patterns(other)
  }

  for large in larges {
    for middle in middles {
      for small in smalls {
        proof patterns_come_back(large, middle, small)
        if stencils_of(large, middle, small) != solution { return true }
      }
    }
  }

  false
}

// How many of all the sets of stencils have this count.
fn ways_to_meet(clue: Clue) -> Int {
  middle_kinds = kinds_of(all_patterns, :middle, clue, ones)
  small_kinds = kinds_of(all_patterns, :small, clue, ones)
  var ways = 0
  for i, large in kinds_of(all_patterns, :large, clue, ones) {
    // No list here has more than 512 items, so the sum can't overflow.
    invariant 0 <= ways <= i * (1 << 45)

    for j, middle in middle_kinds {
      invariant 0 <= ways <= i * (1 << 45) + j * (1 << 36)

      products = times(large.products, middle.products)
      pairs = large.patterns.size * middle.patterns.size
      prove pairs <= 1 << 18
      for k, small in small_kinds {
        invariant 0 <= ways <= i * (1 << 45) + j * (1 << 36) + k * (1 << 27)

        prove pairs * small.patterns.size <= 1 << 27
        if count_from(products, small.products) == clue.count {
          ways += pairs * small.patterns.size
        }
      }
    }
  }

  ways
}
