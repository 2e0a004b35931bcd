// Where things are: the nine positions of a stencil, the 729 tiles of the lace, and its 81 strips.
import json { Json }

// Positions are numbered in reading order. Those that point down are 2, 5 and 7.
//
//         0
//       1 2 3
//     4 5 6 7 8
pub type Position = Int where 0 <= it < 9

pub const positions: [Position; 9] = [0, 1, 2, 3, 4, 5, 6, 7, 8]

// Strips run in three directions. Each family is counted from one corner to the opposite side.
pub table Corner | letter: Str {
  top            | "A"
  right          | "B"
  left           | "C"
}

pub Corner is Json

// Seen from a corner, a stencil has three bands, and the lace has 27 rows.
pub type Band = Int where 0 <= it < 3
pub type Row = Int where 0 <= it < 27

pub fn points_down(position: Position) -> Bool { position is 2 | 5 | 7 }

pub table band(corner: Corner, position: Position) -> Band {
  :top   | 0           => 0
  :top   | 1 or 2 or 3 => 1
  :right | 8           => 0
  :right | 3 or 6 or 7 => 1
  :left  | 4           => 0
  :left  | 1 or 5 or 6 => 1
  _      | _           => 2
}

// A stencil is given a half turn to fit a triangle that points down, which reverses its bands.
pub fn turned(upright: Band, is_turned: Bool) -> Band {
  if is_turned { 2 - upright } else { upright }
}

// A tiny triangle, named by its position at each of the three scales.
pub data Tile { large: Position, middle: Position, small: Position }

pub const tiles: List<Tile> =
  List.filled_by(729, i => Tile { large: i / 81, middle: i / 9 % 9, small: i % 9 })

pub fn Tile.points_down(self) -> Bool {
  (points_down(@large) != points_down(@middle)) != points_down(@small)
}

pub fn Tile.row(self, corner: Corner) -> Row {
  middle = turned(band(corner, @middle), points_down(@large))
  small = turned(band(corner, @small), points_down(@large) != points_down(@middle))
  9 * band(corner, @large) + 3 * middle + small
}

pub data Strip { corner: Corner, row: Row }

pub Strip is Json

pub const strips: List<Strip> =
  List.filled_by(81, i => Strip { corner: Corner.all[i / 27], row: i % 27 })

pub fn Strip.holds(self, tile: Tile) -> Bool { tile.row(@corner) == @row }

// A strip's tiles, in order from the end where its count is written.
pub fn Strip.tiles(self) -> List<Tile> {
  near = Corner.all[(Int(@corner) + 2) % 3]
  tiles.filter(tile => @holds(tile)).sorted_by(tile => (tile.row(near), not tile.points_down()))
}

pub fn Strip.name(self) -> Text { "{@corner.letter}{@row + 1}" }

// The tiles fill a triangular grid: each is where three strips meet, and no two share a place.
pub proof fn tiles_fit_together(a: Tile, b: Tile) {
  claim a.row(:top) + a.row(:right) + a.row(:left) == if a.points_down() { 53 } else { 52 }
  claim a == b
    or a.row(:top) != b.row(:top)
    or a.row(:right) != b.row(:right)
    or a.row(:left) != b.row(:left)
}

pub table position_name(position: Position) -> Str {
  0    => "top corner"
  1    => "left edge"
  2    => "upper center"
  3    => "right edge"
  4    => "left corner"
  5    => "lower left"
  6    => "bottom edge"
  7    => "lower right"
  else => "right corner"
}
