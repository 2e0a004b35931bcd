// Why the search always has a cell to try, and comes to a fit if there is one.
part of search

proof fn settled_without_open_cells(clue: Clue, marks: Marks) {
  spec bounds = Bounds(marks)
  claim if clue.open_cells(bounds).is_empty() {
    pieces_in(bounds.least, clue.strip()) == pieces_in(bounds.most, clue.strip())
  }

  only_open_cells_matter(clue, marks, bounds.least, bounds.most)
}

proof fn some_fit_is_first(marks: Marks, clues: [Clue], known: Stencils) {
  require agrees(marks, known) and fits(known, clues)
  claim first_in_order(marks, clues) is not none
  decreases marks.count(mark => mark == :open)

  bounds = Bounds(marks)
  prove every clue in clues { clue.is_in_reach(bounds) } by {
    counts_grow(bounds.least, known, clue.crossing)
    counts_grow(known, bounds.most, clue.crossing)
  }

  if not fits(bounds.least, clues) {
    prove every clue in clues {
      clue.crossing.count(bounds.least) == clue.count or not clue.open_cells(bounds).is_empty()
    } by {
      settled_without_open_cells(clue, marks)
    }

    if cell_to_try(bounds, clues) is some(cell) {
      some_fit_is_first(marks.with_item_at(cell, mark_for(known[cell])), clues, known)
    }
  }
}
