import ../rules/grid { strips, tiles }

// How far each position's center is from its triangle's, in half sides and thirds of a row.
const offsets = [(0, -4), (-1, -1), (0, -2), (1, -1), (-2, 2), (-1, 1), (0, 2), (1, 1), (2, 2)]

test "each tile is drawn where cutting a triangle into nine, three times over, puts it" {
  for tile in tiles {
    var center = lace_center, scale = 9.0
    for position in [tile.large, tile.middle, tile.small] {
      center.x += scale * F64(offsets[position].0) * side / 2.0
      center.y += scale * F64(offsets[position].1) * row_height / 3.0
      scale /= if position is 2 | 5 | 7 { -3.0 } else { 3.0 }
    }

    expect tile_shape(tile).center.distance(center) < 0.001
    expect tile_shape(tile).is_down == (scale < 0.0)
  }
}

expect cell_shape(0).points(1.0) == "0.0,0.0 10.0,17.3 -10.0,17.3"
expect cell_shape(5).points(1.0) == "-10.0,52.0 0.0,34.6 -20.0,34.6"

fn distance_from_line(point: Point, a: Point, b: Point) -> F64 {
  ((b.x - a.x) * (point.y - a.y) - (b.y - a.y) * (point.x - a.x)).abs() / a.distance(b)
}

test "a pin points along the tiles of its own strip, and the strip's outline hugs them" {
  for strip in strips {
    pin = pin_for(strip, strips)
    for tile in tiles {
      is_on_line =
        distance_from_line(tile_shape(tile).center, pin.head, pin.entry) < row_height / 2.0
      expect is_on_line == strip.holds(tile)
    }

    for corner in strip_corners(strip) {
      expect (distance_from_line(corner, pin.head, pin.entry) - row_height / 2.0).abs() < 0.001
    }
  }
}

test "no two pinheads overlap, however many strips are pinned" {
  for a in strips {
    for b in strips.filter(other => other != a) {
      expect pin_for(a, [a, b]).head.distance(pin_for(b, [a, b]).head) > 2.0 * pin_radius
      expect pin_for(a, strips).head.distance(pin_for(b, strips).head) > 2.0 * pin_radius
    }
  }
}

test "a strip's tiles are listed in order from its pin" {
  for strip in strips {
    distances = strip.tiles().map(tile => tile_shape(tile).center.distance(pin_for(strip, []).head))
    for at in 1..distances.size { expect distances[at - 1] < distances[at] }
  }
}
