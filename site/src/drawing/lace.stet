// The large picture: 729 tiles, drawn as the marks leave them.
import ../rules/grid { Corner, Tile, tiles }
import ../rules/marks { Marks, thread_of }
import ../rules/stencils { Cell, is_echo, scale_of }
import ./shapes {
  Frame, lace_center, lace_frame, line_across, outline, path_of, tile_points, tile_shape,
}

const all_points: List<Text> = tiles.map(tile => tile_points(tile))

// The tiles that the cell `echo` decides are picked out. The children are drawn over the lace, in
// its coordinates.
pub view Lace(
  marks: Marks,
  echo: Cell? = none,
  is_dyed: Bool = false,
  frame: Frame = lace_frame,
  children: view(),
) {
  live sure = tiles.count(tile => thread_of(marks, tile) == :sure)

  <svg
    class="lace"
    class.dyed={is_dyed}
    viewBox={frame.view_box()}
    role="group"
    aria-label="The lace, with {@sure.with_noun("piece", "pieces")} sure to remain"
  >
    <Guides/>
    for at, tile in tiles key at {
      <polygon
        class="tile {thread_of(marks, tile).name}"
        class.down={tile.points_down()}
        points={all_points[at]}
        style.--ripple="{ripple_delay(tile)}ms"
      />
    }
    if echo is some(cell) {
      <path
        class="echo scale-{scale_of(cell).name}"
        d={path_of(tiles.filter(tile => is_echo(cell, tile)))}
      />
    }
    children()
  </svg>
}

pub view Spotlight(lit: [Tile]) { <path class="spotlight" d={path_of(lit)}/> }

// A change spreads outward from the center, so that the eye can follow its echoes.
fn ripple_delay(tile: Tile) -> Int {
  tile_shape(tile).center.distance(lace_center).to_int_clamped(0, 1000)
}

// The lines along which the large and middle stencils cut.
view Guides() {
  for corner in Corner.all {
    for third in 1..=9 {
      <polyline
        class="guide"
        class.major={third % 3 == 0}
        points={outline(line_across(corner, F64(3 * third)))}
      />
    }
  }
}
