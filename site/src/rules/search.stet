// Looks for stencils that fit some counts. It never misses any, so when it finds none, that's a
// proof that there are none. Both a puzzle's uniqueness and its hints are established that way.
import ./counting { Crossing, Part, counts_grow, kept_among, part_grows }
import ./grid { Strip }
import ./marks { Bounds, Marks, agrees, mark_for }
import ./stencils { Cell, Scale, Stencils, is_empty, is_within, pieces_in, scale_of }

part lemmas/search

// A strip, and how many pieces remain along it.
pub data Clue { crossing: Crossing, count: Int }

pub fn Clue.new(stencils: Stencils, strip: Strip) -> Clue {
  claim result.strip() == strip and result.count == pieces_in(stencils, strip)

  crossing = Crossing(strip)
  Clue { count: crossing.count(stencils), crossing }
}

pub fn Clue.strip(self) -> Strip { @crossing.strip }

pub fn Clue.name(self) -> Text { @strip().name() }

pub spec fn fits(stencils: Stencils, clues: [Clue]) -> Bool {
  every clue in clues { pieces_in(stencils, clue.strip()) == clue.count }
}

// Whether the count is between the fewest and the most pieces that the strip could have.
pub fn Clue.is_in_reach(self, bounds: Bounds) -> Bool {
  @crossing.count(bounds.least) <= @count <= @crossing.count(bounds.most)
}

spec fn has_open(found: [Cell], cells: [Cell], bounds: Bounds) -> Bool {
  every cell in cells { found.has(cell) or not bounds.is_open(cell) }
}

// A part that can't have any pieces has no cell that matters.
spec fn has_all_open(found: [Cell], one: Part, bounds: Bounds) -> Bool {
  one.count(bounds.most) == 0
    or (has_open(found, one.large, bounds)
      and has_open(found, one.middle, bounds)
      and has_open(found, one.small, bounds))
}

spec fn has_cell(one: Part, cell: Cell) -> Bool {
  one.large.has(cell) or one.middle.has(cell) or one.small.has(cell)
}

spec fn is_distinct(cells: [Cell]) -> Bool {
  every later in 0..cells.size {
    every earlier in 0..later { cells[earlier] != cells[later] }
  }
}

// The undecided cells that could still change the strip's count.
pub fn Clue.open_cells(self, bounds: Bounds) -> List<Cell> {
  claim every cell in result { bounds.is_open(cell) }
  claim every one in @crossing.parts { has_all_open(result, one, bounds) }
  claim never panics

  // A hint gives up on a strip that has too many of these, so none is spare or listed twice.
  claim is_distinct(result)
  claim every cell in result {
    any one in @crossing.parts { one.count(bounds.most) != 0 and has_cell(one, cell) }
  }

  var found = List<Cell>()
  for done, one in @crossing.parts {
    invariant found.size <= 27 * done
    invariant every earlier in @crossing.parts[..done] { has_all_open(found, earlier, bounds) }

    if one.count(bounds.most) == 0 { continue }
    add_open(edit found, one.large, bounds)
    add_open(edit found, one.middle, bounds)
    add_open(edit found, one.small, bounds)
  }

  found
}

fn add_open(edit found: List<Cell>, cells: [Cell], bounds: Bounds) {
  claim every cell: Cell {
    found.has(cell) == ((old found).has(cell) or (cells.has(cell) and bounds.is_open(cell)))
  }

  claim found.size <= old found.size + cells.size
  claim if is_distinct(old found) { is_distinct(found) }

  for cell in cells {
    if bounds.is_open(cell) and not found.has(cell) { found.push(cell) }
  }
}

// Two ways of finishing the marks give a strip the same count, unless one of its open cells
// differs.
pub proof fn only_open_cells_matter(clue: Clue, marks: Marks, a: Stencils, b: Stencils) {
  require agrees(marks, a) and agrees(marks, b)
  claim if every cell in clue.open_cells(Bounds(marks)) { a[cell] == b[cell] } {
    pieces_in(a, clue.strip()) == pieces_in(b, clue.strip())
  }

  bounds = Bounds(marks)
  open = clue.open_cells(bounds)
  if every cell in open { a[cell] == b[cell] } {
    prove every one in clue.crossing.parts { one.count(a) == one.count(b) } by {
      part_is_settled(one, marks, open, a, b)
    }
  }
}

// Marking more cells never gives a strip more open ones.
pub proof fn open_cells_shrink(clue: Clue, wide: Bounds, narrow: Bounds) {
  require is_within(narrow.most, wide.most)
  require every cell: Cell { wide.is_open(cell) or not narrow.is_open(cell) }
  claim clue.open_cells(narrow).size <= clue.open_cells(wide).size

  prove every one in clue.crossing.parts {
    0 <= one.count(narrow.most) <= one.count(wide.most)
  } by {
    part_grows(narrow.most, wide.most, one)
  }

  prove every cell in clue.open_cells(narrow) { clue.open_cells(wide).has(cell) }

  pigeonhole(clue.open_cells(narrow), cell => cell, clue.open_cells(wide))
}

// Returns stencils that agree with the marks and fit every clue, if there are any.
pub fn find_fit(marks: Marks, clues: [Clue]) -> Stencils? {
  claim if result is some(found) { agrees(marks, found) and fits(found, clues) }
  claim if result is none {
    every stencils: Stencils { not (agrees(marks, stencils) and fits(stencils, clues)) }
  }

  claim terminates
  claim never panics except ["deep recursion"]
  decreases marks.count(mark => mark == :open)

  bounds = Bounds(marks)
  for clue in clues {
    if not clue.is_in_reach(bounds) {
      prove every stencils: Stencils {
        if agrees(marks, stencils) { pieces_in(stencils, clue.strip()) != clue.count }
      } by {
        counts_grow(bounds.least, stencils, clue.crossing)
        counts_grow(stencils, bounds.most, clue.crossing)
      }

      return none
    }
  }

  if clues.all(clue => clue.crossing.count(bounds.least) == clue.count) { return bounds.least }

  prove every clue in clues {
    clue.crossing.count(bounds.least) == clue.count or not clue.open_cells(bounds).is_empty()
  } by {
    settled_without_open_cells(clue, marks)
  }

  cell = cell_for_a_piece(bounds, clues)
    else cell_to_try(bounds, clues)
    else panic("a count that isn't met yet has an open cell")
  var trial = copy marks
  trial[cell] = :kept
  if find_fit(trial, clues) is some(found) { return found }
  trial[cell] = :cut
  find_fit(trial, clues)
}

// No count can be exceeded while a stencil keeps nothing, so among many counts of 0 a dead end
// would show up very late. This picks a cell of such a stencil, from a strip that needs a piece.
fn cell_for_a_piece(bounds: Bounds, clues: [Clue]) -> Cell? {
  claim if result is some(cell) { bounds.is_open(cell) }
  claim never panics

  empty = try Scale.all.first_where(scale => is_empty(bounds.least, scale))
  wanting =
    clues.filter_map(clue => if clue.count > 0 { some(clue.open_cells(bounds)) } else { none })
  fewest = try wanting.min_by(open => open.size)
  fewest.first_where(cell => scale_of(cell) == empty)
}

// Working on the clue that's nearest to being settled shows up a dead end soonest. This order also
// decides which counts a link opens, so it has to stay as it is.
fn cell_to_try(bounds: Bounds, clues: [Clue]) -> Cell? {
  claim (result is none) == every clue in clues { clue.open_cells(bounds).is_empty() }
  claim if result is some(cell) { bounds.is_open(cell) }
  claim never panics

  unsettled = clues.map(clue => clue.open_cells(bounds)).filter(open => not open.is_empty())
  fewest = try unsettled.min_by(open => open.size)
  fewest[0]
}

// Where several stencils fit, this says which comes first. That decides which counts a link opens,
// so it has to stay as it is.
spec fn first_in_order(marks: Marks, clues: [Clue]) -> Stencils? {
  claim if result is some(found) { agrees(marks, found) and fits(found, clues) }
  decreases marks.count(mark => mark == :open)

  bounds = Bounds(marks)
  if any clue in clues { not clue.is_in_reach(bounds) } { return none }
  if fits(bounds.least, clues) { return bounds.least }
  cell = try cell_to_try(bounds, clues)
  if first_in_order(marks.with_item_at(cell, :kept), clues) is some(found) { return found }
  first_in_order(marks.with_item_at(cell, :cut), clues)
}

// Goes straight to that fit, by asking `find_fit` which turns are dead ends.
pub fn first_fit(marks: Marks, clues: [Clue]) -> Stencils? {
  claim result == first_in_order(marks, clues)
  claim if result is some(found) { agrees(marks, found) and fits(found, clues) }
  claim if result is none {
    every stencils: Stencils { not (agrees(marks, stencils) and fits(stencils, clues)) }
  }

  claim terminates
  claim never panics except ["deep recursion"]

  var known = try find_fit(marks, clues)
  var trial = copy marks
  loop {
    decreases trial.count(mark => mark == :open)
    invariant first_in_order(trial, clues) == first_in_order(marks, clues)

    // A fit is always in hand, so a cell that it keeps needs no search.
    invariant agrees(trial, known) and fits(known, clues)

    bounds = Bounds(trial)
    if clues.all(clue => clue.crossing.count(bounds.least) == clue.count) { return bounds.least }
    cell = cell_to_try(bounds, clues) else panic("a count that isn't met yet has an open cell")
    trial[cell] = :kept
    if not known[cell] {
      if find_fit(trial, clues) is some(found) { known = found } else { trial[cell] = :cut }
    }

    proof some_fit_is_first(trial, clues, known)
  }
}
