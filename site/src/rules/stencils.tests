import ./grid { tiles }
import ./samples { pascal, uneven }

expect tiles.count(tile => remains(pascal, tile)) == 6 * 6 * 6
expect tiles.count(tile => remains(uneven, tile)) == 7 * 7 * 7

test "one cell in each stencil leaves one tile" {
  single = stencils_from(".#....... .....#... ........#")
  expect tiles.filter(tile => remains(single, tile)) == [Tile { large: 1, middle: 5, small: 8 }]
}

test "a cell knows its scale and position" {
  for cell in cells { expect cell_at(scale_of(cell), position_of(cell)) == cell }
}

test "only a stencil that keeps nothing is empty" {
  hollow = stencils_from("........# ......... #........")
  expect Scale.all.filter(scale => is_empty(hollow, scale)) == [:middle]
}

test "a cell's echoes are the 81 tiles that drop out when it alone is cut" {
  for cell in cells {
    var stencils = [true; 27]
    stencils[cell] = false
    echoes = tiles.filter(tile => is_echo(cell, tile))
    expect echoes.size == 81 and echoes == tiles.filter(tile => not remains(stencils, tile))
  }
}
