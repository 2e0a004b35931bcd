import ../rules/grid { tiles }

// How far each position's center is from its triangle's, in half sides and thirds of a row.
const offsets = [(0, -4), (-1, -1), (0, -2), (1, -1), (-2, 2), (-1, 1), (0, 2), (1, 1), (2, 2)]

test "each tile is drawn where cutting a triangle into nine, three times over, puts it" {
  for tile in tiles {
    var center = lace_center, scale = 9.0
    for position in [tile.large, tile.middle, tile.small] {
      center.x += scale * F64(offsets[position].0) * side / 2.0
      center.y += scale * F64(offsets[position].1) * row_height / 3.0
      scale /= if position is 2 | 5 | 7 { -3.0 } else { 3.0 }
    }

    expect tile_shape(tile).center.distance(center) < 0.001
    expect tile_shape(tile).is_down == (scale < 0.0)
  }
}

expect cell_shape(0).points(1.0) == "0.0,0.0 10.0,17.3 -10.0,17.3"
expect cell_shape(5).points(1.0) == "-10.0,52.0 0.0,34.6 -20.0,34.6"
