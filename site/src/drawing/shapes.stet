// The geometry of the drawings. Every triangle is drawn with its top corner at (0, 0).
import ../rules/grid { Corner, Position, Strip, Tile, band, points_down }

// The side of a tile in the lace, and of a cell in a stencil.
pub const side = 20.0

pub const row_height = side * F64(3).sqrt() / 2.0
pub const third_of_a_turn = 2.0943951023931953

pub data Point { x: F64, y: F64 }

pub const lace_center = Point { x: 0.0, y: 18.0 * row_height }

pub fn Point.distance(self, other: Point) -> F64 {
  (across, down) = (@x - other.x, @y - other.y)
  (across * across + down * down).sqrt()
}

// Adding zero turns -0.0 into 0.0.
fn tenths(length: F64) -> Text { ((length * 10.0).round() / 10.0 + 0.0).to_fixed(1) }

// Writes corners as a polygon's `points`.
pub fn outline(corners: [Point]) -> Text {
  corners.map(corner => "{tenths(corner.x)},{tenths(corner.y)}").join(" ")
}

pub data Triangle { center: Point, is_down: Bool }

fn triangle_at(from_top: Int, from_left: Int, from_right: Int, is_down: Bool) -> Triangle {
  depth = if is_down { 1.0 / 3.0 } else { 2.0 / 3.0 }
  x = F64(from_left - from_right) * side / 2.0
  Triangle { center: Point { x, y: (F64(from_top) + depth) * row_height }, is_down }
}

pub fn tile_shape(tile: Tile) -> Triangle {
  triangle_at(tile.row(:top), tile.row(:left), tile.row(:right), tile.points_down())
}

pub fn cell_shape(at: Position) -> Triangle {
  triangle_at(band(:top, at), band(:left, at), band(:right, at), points_down(at))
}

// This fits a stencil's nine cells, with a little room for their outlines.
pub const stencil_view_box = "-31 -1 62 54"

// The tile at an index of a strip that's laid out flat, from left to right.
pub fn flat_shape(index: Int) -> Triangle { triangle_at(0, index + 1, 0, index % 2 == 1) }

// A `size` below 1 leaves a gap between neighbors.
pub fn Triangle.points(self, size: F64) -> Text {
  Point { x, y } = copy @center
  half = size * side / 2.0
  third = size * row_height / if @is_down { -3.0 } else { 3.0 }
  outline([
    Point { x, y: y - 2.0 * third },
    Point { x: x + half, y: y + third },
    Point { x: x - half, y: y + third },
  ])
}

pub fn tile_points(tile: Tile) -> Text { tile_shape(tile).points(0.86) }

// Many tiles, as one path.
pub fn path_of(tiles: [Tile]) -> Text { tiles.map(tile => "M{tile_points(tile)}z").join("") }

// Carries a point round the lace, from the top corner's family of strips to another corner's.
fn rotated(corner: Corner, x: F64, y: F64) -> Point {
  angle = F64(Int(corner)) * third_of_a_turn
  down = y - lace_center.y
  Point {
    x: x * angle.cos() - down * angle.sin(),
    y: lace_center.y + x * angle.sin() + down * angle.cos(),
  }
}

// The ends of a line across the lace, `depth` rows from a corner.
pub fn line_across(corner: Corner, depth: F64) -> [Point; 2] {
  (x, y) = (depth * side / 2.0, depth * row_height)
  [rotated(corner, -x, y), rotated(corner, x, y)]
}

pub fn strip_corners(strip: Strip) -> [Point; 4] {
  near = line_across(strip.corner, F64(strip.row))
  far = line_across(strip.corner, F64(strip.row) + 1.0)
  [near[0], near[1], far[1], far[0]]
}

// A point `length` outside the lace, on the line of a strip's middle, or some rows to one side of
// it.
pub fn out_from(strip: Strip, length: F64, shift: F64 = 0.0) -> Point {
  depth = F64(strip.row) + 0.5 + shift
  rotated(strip.corner, -depth * side / 2.0 - length, depth * row_height)
}

// What a picture shows of the plane.
pub data Frame { left: F64, top: F64, right: F64, bottom: F64 }

// This leaves a margin round the lace for pins.
pub const lace_frame = Frame { left: -340.0, top: -62.0, right: 310.0, bottom: 544.0 }

pub fn Frame.width(self) -> F64 { @right - @left }

pub fn Frame.view_box(self) -> Text {
  [@left, @top, @width(), @bottom - @top].map(length => tenths(length)).join(" ")
}

// The frame, widened if need be to take in a circle.
pub fn Frame.around(self, center: Point, radius: F64) -> Frame {
  Frame {
    left: min(@left, center.x - radius),
    top: min(@top, center.y - radius),
    right: max(@right, center.x + radius),
    bottom: max(@bottom, center.y + radius),
  }
}
