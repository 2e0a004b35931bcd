// What the player has decided about each cell, and what that says about the lace.
import json { Json }
import ./grid { Tile }
import ./stencils { Cell, Stencils, cell_at, remains }

pub type Mark = open | kept | cut
pub Mark is Json

pub type Marks = [Mark; 27]

pub const blank: Marks = [Mark.open; 27]

pub fn mark_for(is_kept: Bool) -> Mark {
  if is_kept { :kept } else { :cut }
}

pub fn marks_of(stencils: Stencils) -> Marks {
  claim every cell in 0..27 { result[cell] == mark_for(stencils[cell]) }

  var marks = blank
  for cell in 0..27 { marks[cell] = mark_for(stencils[cell]) }
  marks
}

pub spec fn agrees(marks: Marks, stencils: Stencils) -> Bool {
  every cell in 0..27 {
    marks[cell] == :open or marks[cell] == mark_for(stencils[cell])
  }
}

// The stencils that are still possible keep all that `least` does, and no more than `most` does.
pub data Bounds { least: Stencils, most: Stencils }

pub fn Bounds.new(marks: Marks) -> Bounds {
  claim every cell in 0..27 { result.least[cell] == (marks[cell] == :kept) }
  claim every cell in 0..27 { result.most[cell] == (marks[cell] != :cut) }

  var least = [false; 27], most = [false; 27]
  for cell in 0..27 {
    least[cell] = marks[cell] == :kept
    most[cell] = marks[cell] != :cut
  }

  Bounds { least, most }
}

pub fn Bounds.is_open(self, cell: Cell) -> Bool { @least[cell] != @most[cell] }

// How a tile stands. One that no stencil cuts gets firmer with each stencil that keeps it.
pub type Thread = gone | faint | likely | nearly | sure

pub fn thread_of(marks: Marks, tile: Tile) -> Thread {
  // A tile is sure or gone just when every way of finishing the marks leaves it so.
  claim (result == :sure) == every stencils: Stencils {
    if agrees(marks, stencils) { remains(stencils, tile) }
  }

  claim (result == :gone) == every stencils: Stencils {
    if agrees(marks, stencils) { not remains(stencils, tile) }
  }

  claim marks.has(:open) or result is :gone | :sure

  // Two of those ways are to cut every open cell, and to keep them all.
  prove agrees(marks, Bounds(marks).least) and agrees(marks, Bounds(marks).most)

  own = [
    marks[cell_at(:large, tile.large)],
    marks[cell_at(:middle, tile.middle)],
    marks[cell_at(:small, tile.small)],
  ]
  if own.has(:cut) { return :gone }
  match own.count(mark => mark == :kept) {
    0 => :faint
    1 => :likely
    2 => :nearly
    else => :sure
  }
}
