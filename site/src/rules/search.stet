// Looks for stencils that fit some counts. It never misses any, so when it finds none, that's a
// proof that there are none. Both a puzzle's uniqueness and its hints are established that way.
import ./counting { Crossing, counts_grow }
import ./grid { Strip }
import ./marks { Bounds, Marks, agrees }
import ./stencils { Cell, Scale, Stencils, is_within, pieces_in }

// A strip, and how many pieces remain along it.
pub data Clue { crossing: Crossing, count: Int }

pub fn Clue.new(stencils: Stencils, strip: Strip) -> Clue {
  claim result.strip() == strip and result.count == pieces_in(stencils, strip)

  crossing = Crossing(strip)
  Clue { count: crossing.count(stencils), crossing }
}

pub fn Clue.strip(self) -> Strip { @crossing.strip }

pub fn Clue.name(self) -> Text { @strip().name() }

pub spec fn fits(stencils: Stencils, clues: [Clue]) -> Bool {
  every clue in clues { pieces_in(stencils, clue.strip()) == clue.count }
}

// Whether the count is between the fewest and the most pieces that the strip could have.
pub fn Clue.is_in_reach(self, bounds: Bounds) -> Bool {
  @crossing.count(bounds.least) <= @count <= @crossing.count(bounds.most)
}

// The undecided cells that could still change the strip's count.
pub fn Clue.open_cells(self, bounds: Bounds) -> List<Cell> {
  claim every cell in result { bounds.is_open(cell) }

  var found = List<Cell>()
  for one in @crossing.parts {
    if one.count(bounds.most) == 0 { continue }
    for scale in Scale.all {
      for cell in one.cells(scale) {
        if bounds.is_open(cell) and not found.has(cell) { found.push(cell) }
      }
    }
  }

  found
}

// Returns stencils that agree with the marks and fit every clue, if there are any.
pub fn find_fit(marks: Marks, clues: [Clue]) -> Stencils? {
  claim if result is some(found) { agrees(marks, found) and fits(found, clues) }
  claim if result is none {
    every stencils: Stencils { not (agrees(marks, stencils) and fits(stencils, clues)) }
  }

  bounds = Bounds(marks)
  for clue in clues {
    if not clue.is_in_reach(bounds) {
      prove every stencils: Stencils {
        if agrees(marks, stencils) { pieces_in(stencils, clue.strip()) != clue.count }
      } by {
        counts_grow(bounds.least, stencils, clue.crossing)
        counts_grow(stencils, bounds.most, clue.crossing)
      }

      return none
    }
  }

  if clues.all(clue => clue.crossing.count(bounds.least) == clue.count) { return bounds.least }

  cell = cell_to_try(bounds, clues)
  var trial = copy marks
  trial[cell] = :kept
  if find_fit(trial, clues) is some(found) { return found }
  trial[cell] = :cut
  find_fit(trial, clues)
}

// Working on the clue that's nearest to being settled shows up a dead end soonest.
fn cell_to_try(bounds: Bounds, clues: [Clue]) -> Cell {
  claim bounds.is_open(result)

  unsettled = clues.map(clue => clue.open_cells(bounds)).filter(open => not open.is_empty())
  fewest =
    unsettled.min_by(open => open.size) else panic("a count that isn't met yet has an open cell")
  fewest[0]
}
