// Counting a strip without visiting its tiles. The count is a sum of four parts, each of which is a
// product of one small number from each stencil. The solver and the hints both rest on this.
import ./grid { Band, Corner, Position, Strip, Tile, band, points_down, positions, turned }
import ./stencils {
  Cell, Scale, Stencils, cell_at, is_piece, is_within, pieces_in, remains, scale_of,
}

part lemmas/counting
part lemmas/parts

// Some of the cells of one stencil.
pub type Group = List<Cell> where it.size <= 9

// A part of a strip has one tile for each choice of a cell from all three of its groups.
pub data Part { large: Group, middle: Group, small: Group }

pub fn Part.cells(self, scale: Scale) -> [Cell] {
  match scale {
    :large => @large
    :middle => @middle
    :small => @small
  }
}

pub fn Part.holds(self, tile: Tile) -> Bool {
  @large.has(cell_at(:large, tile.large))
    and @middle.has(cell_at(:middle, tile.middle))
    and @small.has(cell_at(:small, tile.small))
}

// What a part's count means: of all 729 tiles, how many lie in the part and remain.
pub spec fn pieces_in_part(stencils: Stencils, one: Part) -> Int {
  opaque
  positions.sum(
    large => positions.sum(middle => positions.count(small => is_piece_of(stencils, one, Tile {
      large,
      middle,
      small,
    })))
  )
}

spec fn is_piece_of(stencils: Stencils, one: Part, tile: Tile) -> Bool {
  one.holds(tile) and remains(stencils, tile)
}

pub fn kept_among(stencils: Stencils, cells: [Cell]) -> Int { cells.count(cell => stencils[cell]) }

pub fn Part.count(self, stencils: Stencils) -> Int {
  // The search spends much of its time here, and a factor is often 0.
  large = kept_among(stencils, @large)
  if large == 0 { return 0 }
  middle = kept_among(stencils, @middle)
  if middle == 0 { return 0 }
  large * middle * kept_among(stencils, @small)
}

// The cells that a strip crosses, sorted into parts by whether the large triangle and the middle
// one take their stencils upright or turned. A part that the strip misses has an empty group.
pub type Crossing { pub readonly strip: Strip, pub readonly parts: [Part; 4] }
  // Whatever the stencils are, the parts add up to the pieces in the strip.
  claim every stencils: Stencils { total(@parts, stencils) == pieces_in(stencils, @strip) }
  // The lemmas below work from this to what each part holds.
  claim identical(@parts, parts_of(@strip))

pub fn Crossing.new(strip: Strip) -> Crossing {
  claim result.strip == strip

  parts = parts_of(strip)
  prove every stencils: Stencils { total(parts, stencils) == pieces_in(stencils, strip) } by {
    parts_add_up(stencils, strip)
  }

  Crossing { strip, parts }
}

pub fn Crossing.count(self, stencils: Stencils) -> Int {
  claim result == pieces_in(stencils, @strip)

  total(@parts, stencils)
}

// Each part's product is the number of pieces in that part, and together they make the count.
pub proof fn parts_count_their_own(crossing: Crossing, stencils: Stencils) {
  claim every one in crossing.parts { one.count(stencils) == pieces_in_part(stencils, one) }
  claim crossing.parts.sum(one => one.count(stencils)) == pieces_in(stencils, crossing.strip)

  part_counts_its_own(stencils, crossing.strip, false, false)
  part_counts_its_own(stencils, crossing.strip, false, true)
  part_counts_its_own(stencils, crossing.strip, true, false)
  part_counts_its_own(stencils, crossing.strip, true, true)
}

// Each tile of the strip is in one part, and no other tile is in any.
pub proof fn parts_divide_strip(crossing: Crossing, tile: Tile) {
  claim crossing.parts.count(one => one.holds(tile)) == Int(crossing.strip.holds(tile))

  part_holds(crossing.strip, false, false, tile)
  part_holds(crossing.strip, false, true, tile)
  part_holds(crossing.strip, true, false, tile)
  part_holds(crossing.strip, true, true, tile)
}

// Each of a part's three groups has cells of its own stencil only.
pub proof fn groups_keep_to_their_stencils(crossing: Crossing, scale: Scale) {
  claim every one in crossing.parts {
    every cell in one.cells(scale) { scale_of(cell) == scale }
  }
}

// Keeping more cells never makes a count smaller.
pub proof fn counts_grow(fewer: Stencils, more: Stencils, crossing: Crossing) {
  require is_within(fewer, more)
  claim pieces_in(fewer, crossing.strip) <= pieces_in(more, crossing.strip)

  prove every one in crossing.parts { one.count(fewer) <= one.count(more) } by {
    part_grows(fewer, more, one)
  }
}

fn total(parts: [Part; 4], stencils: Stencils) -> Int {
  parts[0].count(stencils)
    + parts[1].count(stencils)
    + parts[2].count(stencils)
    + parts[3].count(stencils)
}

fn parts_of(strip: Strip) -> [Part; 4] {
  [
    part_of(strip, false, false),
    part_of(strip, false, true),
    part_of(strip, true, false),
    part_of(strip, true, true),
  ]
}

fn part_of(strip: Strip, large_down: Bool, middle_down: Bool) -> Part {
  Part {
    large: cells_at(:large, positions.filter(p => crosses_large(strip, large_down, p))),
    middle: cells_at(
      :middle,
      positions.filter(p => crosses_middle(strip, large_down, middle_down, p)),
    ),
    small: cells_at(
      :small,
      positions.filter(p => crosses_small(strip, large_down != middle_down, p)),
    ),
  }
}

fn cells_at(scale: Scale, chosen: [Position]) -> List<Cell> {
  chosen.map(position => cell_at(scale, position))
}

// The three digits of a row, in base 3, are the bands that it follows at the three scales.
fn crosses_large(strip: Strip, is_down: Bool, position: Position) -> Bool {
  points_down(position) == is_down and band(strip.corner, position) == strip.row / 9
}

fn crosses_middle(strip: Strip, is_turned: Bool, is_down: Bool, position: Position) -> Bool {
  points_down(position) == is_down
    and turned(band(strip.corner, position), is_turned) == strip.row / 3 % 3
}

fn crosses_small(strip: Strip, is_turned: Bool, position: Position) -> Bool {
  turned(band(strip.corner, position), is_turned) == strip.row % 3
}
