// Looks for stencils that fit some counts, by marking a cell at a time. It never misses any, so
// when it finds none, that's a proof that there are none. Hints and levels rest on that, and it
// also finds twins and chooses a plain link's pins. It's sieve.stet that `Puzzle.of` asks whether a
// puzzle has one answer.
import ./clue { Clue, fits, only_open_cells_matter }
import ./counting { counts_grow }
import ./marks { Bounds, Marks, agrees, mark_for }
import ./stencils { Cell, Scale, Stencils, is_empty, pieces_in, scale_of }

part lemmas/search

// Returns stencils that agree with the marks and fit every clue, if there are any.
pub fn find_fit(marks: Marks, clues: [Clue]) -> Stencils? {
  claim if result is some(found) { agrees(marks, found) and fits(found, clues) }
  claim if result is none {
    every stencils: Stencils { not (agrees(marks, stencils) and fits(stencils, clues)) }
  }

  claim terminates
  claim never panics except ["deep recursion"]
  decreases marks.count(mark => mark == :open)

  bounds = Bounds(marks)
  for clue in clues {
    if not clue.is_in_reach(bounds) {
      prove every stencils: Stencils {
        if agrees(marks, stencils) { pieces_in(stencils, clue.strip()) != clue.count }
      } by {
        counts_grow(bounds.least, stencils, clue.crossing)
        counts_grow(stencils, bounds.most, clue.crossing)
      }

      return none
    }
  }

  if clues.all(clue => clue.crossing.count(bounds.least) == clue.count) { return bounds.least }

  prove every clue in clues {
    clue.crossing.count(bounds.least) == clue.count or not clue.open_cells(bounds).is_empty()
  } by {
    settled_without_open_cells(clue, marks)
  }

  cell = cell_for_a_piece(bounds, clues)
    else cell_to_try(bounds, clues)
    else panic("a count that isn't met yet has an open cell")
  var trial = copy marks
  trial[cell] = :kept
  if find_fit(trial, clues) is some(found) { return found }
  trial[cell] = :cut
  find_fit(trial, clues)
}

// No count can be exceeded while a stencil keeps nothing, so among many counts of 0 a dead end
// would show up very late. This picks a cell of such a stencil, from a strip that needs a piece.
fn cell_for_a_piece(bounds: Bounds, clues: [Clue]) -> Cell? {
  claim if result is some(cell) { bounds.is_open(cell) }
  claim never panics

  empty = try Scale.all.first_where(scale => is_empty(bounds.least, scale))
  wanting =
    clues.filter_map(clue => if clue.count > 0 { some(clue.open_cells(bounds)) } else { none })
  fewest = try wanting.min_by(open => open.size)
  fewest.first_where(cell => scale_of(cell) == empty)
}

// Working on the clue that's nearest to being settled shows up a dead end soonest. This order also
// decides which counts a link opens, so it has to stay as it is.
fn cell_to_try(bounds: Bounds, clues: [Clue]) -> Cell? {
  claim (result is none) == every clue in clues { clue.open_cells(bounds).is_empty() }
  claim if result is some(cell) { bounds.is_open(cell) }
  claim never panics

  unsettled = clues.map(clue => clue.open_cells(bounds)).filter(open => not open.is_empty())
  fewest = try unsettled.min_by(open => open.size)
  fewest[0]
}

// Where several stencils fit, this says which comes first. That decides which counts a link opens,
// so it has to stay as it is.
spec fn first_in_order(marks: Marks, clues: [Clue]) -> Stencils? {
  claim if result is some(found) { agrees(marks, found) and fits(found, clues) }
  decreases marks.count(mark => mark == :open)

  bounds = Bounds(marks)
  if any clue in clues { not clue.is_in_reach(bounds) } { return none }
  if fits(bounds.least, clues) { return bounds.least }
  cell = try cell_to_try(bounds, clues)
  if first_in_order(marks.with_item_at(cell, :kept), clues) is some(found) { return found }
  first_in_order(marks.with_item_at(cell, :cut), clues)
}

// Goes straight to that fit, by asking `find_fit` which turns are dead ends.
pub fn first_fit(marks: Marks, clues: [Clue]) -> Stencils? {
  claim result == first_in_order(marks, clues)
  claim if result is some(found) { agrees(marks, found) and fits(found, clues) }
  claim if result is none {
    every stencils: Stencils { not (agrees(marks, stencils) and fits(stencils, clues)) }
  }

  claim terminates
  claim never panics except ["deep recursion"]

  var known = try find_fit(marks, clues)
  var trial = copy marks
  loop {
    decreases trial.count(mark => mark == :open)
    invariant first_in_order(trial, clues) == first_in_order(marks, clues)

    // A fit is always in hand, so a cell that it keeps needs no search.
    invariant agrees(trial, known) and fits(known, clues)

    bounds = Bounds(trial)
    if clues.all(clue => clue.crossing.count(bounds.least) == clue.count) { return bounds.least }
    cell = cell_to_try(bounds, clues) else panic("a count that isn't met yet has an open cell")
    trial[cell] = :kept
    if not known[cell] {
      if find_fit(trial, clues) is some(found) { known = found } else { trial[cell] = :cut }
    }

    proof some_fit_is_first(trial, clues, known)
  }
}
