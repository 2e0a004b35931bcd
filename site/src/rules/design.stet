// A lace that someone is cutting in the studio.
import json { Json }
import ./stencils { Cell, Scale, Stencils, is_empty, scale_of }

pub type Design { pub readonly stencils: Stencils }
  // No stencil is empty. A saved design that breaks this isn't read.
  claim Scale.all.all(scale => not is_empty(@stencils, scale))

pub Design is Json

pub fn Design.of(stencils: Stencils) -> Design? {
  claim (result is none) == any scale: Scale { is_empty(stencils, scale) }
  claim if result is some(design) { design.stencils == stencils }

  if Scale.all.any(scale => is_empty(stencils, scale)) { return none }
  Design { stencils }
}

pub fn Design.with_cell(self, cell: Cell, is_kept: Bool) -> Design? {
  // All that's refused is to cut the last cell of a stencil.
  claim (result is none)
    == (not is_kept and every other: Cell {
      if other != cell and scale_of(other) == scale_of(cell) { not @stencils[other] }
    })

  claim if result is some(design) { design.stencils == @stencils.with_item_at(cell, is_kept) }

  var changed = copy @stencils
  changed[cell] = is_kept
  Design.of(changed)
}
