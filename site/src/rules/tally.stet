// How the player's marks measure up to the counts.
import ./clue { Clue, fits }
import ./counting {
  Part, counts_grow, kept_among, parts_count_their_own, parts_divide_strip, pieces_in_part,
}
import ./grid { Strip, Tile }
import ./marks { Bounds, Marks, agrees, mark_for, marks_of }
import ./puzzle { Puzzle }
import ./stencils { Cell, Stencils, pieces_in }

// The fewest and the most pieces that there can be, however the open cells turn out.
pub data Span { least: Int, most: Int }

pub fn Span.text(self) -> Text {
  if @least == @most { "{@least}" } else { "{@least}–{@most}" }
}

// Some way of finishing the marks leaves this many pieces in the strip.
spec fn can_have(marks: Marks, strip: Strip, count: Int) -> Bool {
  any stencils: Stencils {
    agrees(marks, stencils) and pieces_in(stencils, strip) == count
  }
}

pub fn span_of(clue: Clue, marks: Marks) -> Span {
  claim every stencils: Stencils {
    if agrees(marks, stencils) {
      result.least <= pieces_in(stencils, clue.strip()) <= result.most
    }
  }

  // Both ends can be reached, so no narrower range would do.
  claim can_have(marks, clue.strip(), result.least) and can_have(marks, clue.strip(), result.most)

  bounds = Bounds(marks)
  prove every stencils: Stencils {
    if agrees(marks, stencils) {
      pieces_in(bounds.least, clue.strip())
        <= pieces_in(stencils, clue.strip())
        <= pieces_in(bounds.most, clue.strip())
    }
  } by {
    counts_grow(bounds.least, stencils, clue.crossing)
    counts_grow(stencils, bounds.most, clue.crossing)
  }

  Span { least: clue.crossing.count(bounds.least), most: clue.crossing.count(bounds.most) }
}

pub table Standing | label: Str {
  pending          | "not settled"
  met              | "met"
  over             | "too many"
  under            | "too few"
}

pub fn standing_of(clue: Clue, marks: Marks) -> Standing {
  // A count is never called met while it could be missed, or missed while it could be met.
  claim every stencils: Stencils {
    if agrees(marks, stencils) and result != :pending {
      (pieces_in(stencils, clue.strip()) == clue.count) == (result == :met)
    }
  }

  // It's given a verdict just when every way of finishing the marks would have that verdict.
  claim (result == :met) == every stencils: Stencils {
    if agrees(marks, stencils) { pieces_in(stencils, clue.strip()) == clue.count }
  }

  claim (result == :over) == every stencils: Stencils {
    if agrees(marks, stencils) { pieces_in(stencils, clue.strip()) > clue.count }
  }

  claim (result == :under) == every stencils: Stencils {
    if agrees(marks, stencils) { pieces_in(stencils, clue.strip()) < clue.count }
  }

  span = span_of(clue, marks)
  if span.least > clue.count { return :over }
  if span.most < clue.count { return :under }
  if span.least == span.most { :met } else { :pending }
}

pub fn is_solved(puzzle: Puzzle, marks: Marks) -> Bool {
  claim result == every cell in 0..27 { marks[cell] == mark_for(puzzle.solution[cell]) }

  // Nobody who has marked every cell and met every count is denied the win.
  claim every stencils: Stencils {
    if not marks.has(:open) and agrees(marks, stencils) { result == fits(stencils, puzzle.clues) }
  }

  marks == marks_of(puzzle.solution)
}

pub fn factor_span(cells: [Cell], marks: Marks) -> Span {
  claim result.least == cells.count(cell => marks[cell] == :kept)
  claim result.most == cells.count(cell => marks[cell] != :cut)

  bounds = Bounds(marks)
  Span { least: kept_among(bounds.least, cells), most: kept_among(bounds.most, cells) }
}

pub fn part_span(one: Part, marks: Marks) -> Span {
  // It's the product of the three factors that are shown beside it.
  spec large = factor_span(one.cells(:large), marks)
  spec middle = factor_span(one.cells(:middle), marks)
  spec small = factor_span(one.cells(:small), marks)
  claim result.least == large.least * middle.least * small.least
  claim result.most == large.most * middle.most * small.most

  bounds = Bounds(marks)
  Span { least: one.count(bounds.least), most: one.count(bounds.most) }
}

// A part of a strip, and how many pieces of the hidden lace it has.
pub data Share { part: Part, pieces: Int }

// Breaks a count into its parts, leaving out those that have no tiles.
pub fn shares_of(clue: Clue, solution: Stencils) -> List<Share> {
  claim result.sum(share => share.pieces) == pieces_in(solution, clue.strip())
  claim every share in result { share.pieces == pieces_in_part(solution, share.part) }

  // Each tile of the strip is in one share, and no other tile is in any.
  claim every tile: Tile {
    result.count(share => share.part.holds(tile)) == Int(clue.strip().holds(tile))
  }

  var shares = List<Share>()
  parts = clue.crossing.parts
  proof parts_count_their_own(clue.crossing, solution)
  for at, one in parts {
    invariant shares.sum(share => share.pieces) == parts[..at].sum(it => it.count(solution))
    invariant every share in shares { share.pieces == pieces_in_part(solution, share.part) }
    invariant every tile: Tile {
      shares.count(share => share.part.holds(tile)) == parts[..at].count(it => it.holds(tile))
    }

    if one.large.is_empty() or one.middle.is_empty() { continue }
    shares.push(Share { part: one, pieces: one.count(solution) })
  }

  prove every tile: Tile {
    parts.count(it => it.holds(tile)) == Int(clue.strip().holds(tile))
  } by {
    parts_divide_strip(clue.crossing, tile)
  }

  shares
}
