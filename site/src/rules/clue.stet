// A pin's count, and the cells on which it still depends.
import ./counting { Crossing, Part, kept_among, part_grows }
import ./grid { Strip }
import ./marks { Bounds, Marks, agrees }
import ./stencils { Cell, Stencils, is_within, pieces_in }

part lemmas/clue

// A strip, and how many pieces remain along it.
pub data Clue { crossing: Crossing, count: Int }

pub fn Clue.new(stencils: Stencils, strip: Strip) -> Clue {
  claim result.strip() == strip and result.count == pieces_in(stencils, strip)

  crossing = Crossing(strip)
  Clue { count: crossing.count(stencils), crossing }
}

pub fn Clue.strip(self) -> Strip { @crossing.strip }

pub fn Clue.name(self) -> Text { @strip().name() }

pub fn strips_of(clues: [Clue]) -> List<Strip> {
  claim are_on(clues, result)

  clues.map(clue => clue.strip())
}

// The clues are on just these strips, in this order.
pub spec fn are_on(clues: [Clue], strips: [Strip]) -> Bool {
  clues.map(clue => clue.strip()) == strips
}

pub spec fn fits(stencils: Stencils, clues: [Clue]) -> Bool {
  every clue in clues { pieces_in(stencils, clue.strip()) == clue.count }
}

// Whether the count is between the fewest and the most pieces that the strip could have.
pub fn Clue.is_in_reach(self, bounds: Bounds) -> Bool {
  @crossing.count(bounds.least) <= @count <= @crossing.count(bounds.most)
}

spec fn has_open(found: [Cell], cells: [Cell], bounds: Bounds) -> Bool {
  every cell in cells { found.has(cell) or not bounds.is_open(cell) }
}

// A part that can't have any pieces has no cell that matters.
spec fn has_all_open(found: [Cell], one: Part, bounds: Bounds) -> Bool {
  one.count(bounds.most) == 0
    or (has_open(found, one.large, bounds)
      and has_open(found, one.middle, bounds)
      and has_open(found, one.small, bounds))
}

spec fn has_cell(one: Part, cell: Cell) -> Bool {
  one.large.has(cell) or one.middle.has(cell) or one.small.has(cell)
}

spec fn is_distinct(cells: [Cell]) -> Bool {
  every later in 0..cells.size {
    every earlier in 0..later { cells[earlier] != cells[later] }
  }
}

// The undecided cells that could still change the strip's count.
pub fn Clue.open_cells(self, bounds: Bounds) -> List<Cell> {
  claim every cell in result { bounds.is_open(cell) }
  claim every one in @crossing.parts { has_all_open(result, one, bounds) }
  claim never panics

  // A hint gives up on a strip that has too many of these, so none is spare or listed twice.
  claim is_distinct(result)
  claim every cell in result {
    any one in @crossing.parts { one.count(bounds.most) != 0 and has_cell(one, cell) }
  }

  var found = List<Cell>()
  for done, one in @crossing.parts {
    invariant found.size <= 27 * done
    invariant every earlier in @crossing.parts[..done] { has_all_open(found, earlier, bounds) }

    if one.count(bounds.most) == 0 { continue }
    add_open(edit found, one.large, bounds)
    add_open(edit found, one.middle, bounds)
    add_open(edit found, one.small, bounds)
  }

  found
}

fn add_open(edit found: List<Cell>, cells: [Cell], bounds: Bounds) {
  claim every cell: Cell {
    found.has(cell) == ((old found).has(cell) or (cells.has(cell) and bounds.is_open(cell)))
  }

  claim found.size <= old found.size + cells.size
  claim if is_distinct(old found) { is_distinct(found) }

  for cell in cells {
    if bounds.is_open(cell) and not found.has(cell) { found.push(cell) }
  }
}

// Two ways of finishing the marks give a strip the same count, unless one of its open cells
// differs.
pub proof fn only_open_cells_matter(clue: Clue, marks: Marks, a: Stencils, b: Stencils) {
  require agrees(marks, a) and agrees(marks, b)
  claim if every cell in clue.open_cells(Bounds(marks)) { a[cell] == b[cell] } {
    pieces_in(a, clue.strip()) == pieces_in(b, clue.strip())
  }

  bounds = Bounds(marks)
  open = clue.open_cells(bounds)
  if every cell in open { a[cell] == b[cell] } {
    prove every one in clue.crossing.parts { one.count(a) == one.count(b) } by {
      part_is_settled(one, marks, open, a, b)
    }
  }
}

// Marking more cells never gives a strip more open ones.
pub proof fn open_cells_shrink(clue: Clue, wide: Bounds, narrow: Bounds) {
  require is_within(narrow.most, wide.most)
  require every cell: Cell { wide.is_open(cell) or not narrow.is_open(cell) }
  claim clue.open_cells(narrow).size <= clue.open_cells(wide).size

  prove every one in clue.crossing.parts {
    0 <= one.count(narrow.most) <= one.count(wide.most)
  } by {
    part_grows(narrow.most, wide.most, one)
  }

  prove every cell in clue.open_cells(narrow) { clue.open_cells(wide).has(cell) }

  pigeonhole(clue.open_cells(narrow), cell => cell, clue.open_cells(wide))
}
