// The three stencils, and the lace that they make together.
import ./grid { Position, Strip, Tile, positions }

pub table Scale | label: Str {
  large         | "Large"
  middle        | "Middle"
  small         | "Small"
}

// The cells of all three stencils are numbered together, from the large stencil to the small one.
pub type Cell = Int where 0 <= it < 27

pub const cells: List<Cell> = List.filled_by(27, i => i)

pub fn cell_at(scale: Scale, position: Position) -> Cell { 9 * Int(scale) + position }

pub fn scale_of(cell: Cell) -> Scale { Scale.all[cell / 9] }

pub fn position_of(cell: Cell) -> Position { cell % 9 }

// For each cell, whether it's kept.
pub type Stencils = [Bool; 27]

// A tiny triangle remains exactly when all three stencils keep its position at their own scale.
pub fn remains(stencils: Stencils, tile: Tile) -> Bool {
  stencils[cell_at(:large, tile.large)]
    and stencils[cell_at(:middle, tile.middle)]
    and stencils[cell_at(:small, tile.small)]
}

pub spec fn is_piece(stencils: Stencils, strip: Strip, tile: Tile) -> Bool {
  strip.holds(tile) and remains(stencils, tile)
}

// What a count means: of all 729 tiles, how many lie in the strip and remain.
pub spec fn pieces_in(stencils: Stencils, strip: Strip) -> Int {
  opaque
  positions.sum(
    large => positions.sum(middle => positions.count(small => is_piece(stencils, strip, Tile {
      large,
      middle,
      small,
    })))
  )
}

pub fn is_empty(stencils: Stencils, scale: Scale) -> Bool {
  claim result == every position in 0..9 { not stencils[cell_at(scale, position)] }

  positions.all(position => not stencils[cell_at(scale, position)])
}

pub spec fn is_within(fewer: Stencils, more: Stencils) -> Bool {
  every cell in 0..27 { more[cell] or not fewer[cell] }
}

// Reads three stencils, in which # is a cell that's kept and . is one that's cut.
pub fn stencils_from(picture: Str) -> Stencils {
  var stencils = [false; 27]
  for cell, symbol in picture.replace(" ", "").bytes { stencils[cell] = symbol == '#' }
  stencils
}

// Whether this is one of the 81 tiles that a cell decides.
pub fn is_echo(cell: Cell, tile: Tile) -> Bool {
  cell == cell_at(:large, tile.large)
    or cell == cell_at(:middle, tile.middle)
    or cell == cell_at(:small, tile.small)
}

// The size of a lace, as in "7 × 6 × 8 = 336 pieces".
pub fn piece_product(stencils: Stencils) -> Text {
  kept = Scale.all.map(scale => positions.count(position => stencils[cell_at(scale, position)]))
  pieces: Int = kept[0] * kept[1] * kept[2]
  "{kept[0]} × {kept[1]} × {kept[2]} = {pieces.with_noun("piece", "pieces")}"
}
