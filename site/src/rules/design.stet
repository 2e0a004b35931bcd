// A lace that someone is cutting in the studio.
import json { Json }
import ./generator { puzzle_for }
import ./puzzle { find_twin }
import ./stencils { Cell, Scale, Stencils, is_empty, scale_of }

pub type Design { pub readonly stencils: Stencils }
  // No stencil is empty. A saved design that breaks this isn't read.
  claim Scale.all.all(scale => not is_empty(@stencils, scale))

pub Design is Json

pub fn Design.of(stencils: Stencils) -> Design? {
  claim (result is none) == any scale: Scale { is_empty(stencils, scale) }
  claim if result is some(design) { design.stencils == stencils }

  if Scale.all.any(scale => is_empty(stencils, scale)) { return none }
  Design { stencils }
}

pub fn Design.with_cell(self, cell: Cell, is_kept: Bool) -> Design? {
  // All that's refused is to cut the last cell of a stencil.
  claim (result is none)
    == (not is_kept and every other: Cell {
      if other != cell and scale_of(other) == scale_of(cell) { not @stencils[other] }
    })

  claim if result is some(design) { design.stencils == @stencils.with_item_at(cell, is_kept) }

  var changed = copy @stencils
  changed[cell] = is_kept
  Design.of(changed)
}

// The studio offers a link when it finds no twin, and that's just when the design makes a puzzle.
pub proof fn only_a_twin_prevents_a_puzzle(design: Design) {
  claim if find_twin(design.stencils) returns twin and puzzle_for(design.stencils) returns made {
    (twin is none) == (made is not none)
  }
}
