// A lace that someone is cutting in the studio, and any pins that they've chosen for it.
import json { Json }
import ./generator { puzzle_for }
import ./grid { Strip, strips }
import ./puzzle { find_twin }
import ./stencils { Cell, Scale, Stencils, is_empty, scale_of }

pub type Design {
  pub readonly stencils: Stencils,
  // It's none while the page chooses, as in an older save. An empty list is a choice like any
  // other.
  chosen: List<Strip>? = none,
}
  // No stencil is empty. A saved design that breaks this isn't read.
  claim Scale.all.all(scale => not is_empty(@stencils, scale))

pub Design is Json

pub fn Design.of(stencils: Stencils) -> Design? {
  claim (result is none) == any scale: Scale { is_empty(stencils, scale) }
  claim if result is some(design) { design.stencils == stencils and design.own_pins() is none }

  if Scale.all.any(scale => is_empty(stencils, scale)) { return none }
  Design { stencils }
}

// The designer's pins, by letter and then number, however they were saved.
pub fn Design.own_pins(self) -> List<Strip>? {
  chosen = try @chosen
  strips.filter(strip => chosen.has(strip))
}

// Another lace under the same pins.
pub fn Design.with_stencils(self, stencils: Stencils) -> Design? {
  claim (result is none) == any scale: Scale { is_empty(stencils, scale) }
  claim if result is some(design) {
    design.stencils == stencils and design.own_pins() == @own_pins()
  }

  Design { ..try Design.of(stencils), chosen: @chosen }
}

pub fn Design.with_cell(self, cell: Cell, is_kept: Bool) -> Design? {
  // All that's refused is to cut the last cell of a stencil.
  claim (result is none)
    == (not is_kept and every other: Cell {
      if other != cell and scale_of(other) == scale_of(cell) { not @stencils[other] }
    })

  claim if result is some(design) { design.stencils == @stencils.with_item_at(cell, is_kept) }
  claim if result is some(design) { design.own_pins() == @own_pins() }

  var changed = copy @stencils
  changed[cell] = is_kept
  @with_stencils(changed)
}

// Puts a pin on, or takes it off. `pins` are those that the design has now, whoever chose them.
pub fn Design.with_pin_switched(self, strip: Strip, pins: [Strip]) -> Design {
  claim result.stencils == @stencils

  // The pins are now the designer's, and only this one has changed.
  claim result.own_pins() is some(own) and every other in strips {
    own.has(other) == if other == strip { not pins.has(other) } else { pins.has(other) }
  }

  Design { ..self, chosen: strips.filter(other => pins.has(other) != (other == strip)) }
}

pub fn Design.without_own_pins(self) -> Design {
  claim result.stencils == @stencils and result.own_pins() is none

  Design { ..self, chosen: none }
}

// The studio offers a link when it finds no twin, and that's just when the design makes a puzzle.
pub proof fn only_a_twin_prevents_a_puzzle(design: Design) {
  claim if find_twin(design.stencils) returns twin and puzzle_for(design.stencils) returns made {
    (twin is none) == (made is not none)
  }
}
