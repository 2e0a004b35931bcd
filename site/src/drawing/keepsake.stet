// A finished lace, in its colors.
import ../rules/grid { tiles }
import ../rules/stencils { Stencils, remains }
import ./shapes { lace_center, path_of }

// The dye spreads in rings, from the center of the lace to its corners.
table Ring | percent: Int | color: Literal {
  center   | 0            | "#fff0b8"
  inner    | 20           | "#f7c95c"
  halfway  | 44           | "#ff8f7a"
  outer    | 68           | "#c58cf5"
  corners  | 92           | "#5fd6cf"
}

const dye_radius = 312

// Tiles that point down are a little darker, which makes the lace look faceted.
const facet_opacity = 0.7

// This is drawn once on the page, and any drawing can then be filled with `url(#dye)`.
pub view Dye() {
  <svg class="sr-only" aria-hidden="true">
    <radialGradient
      id="dye"
      gradientUnits="userSpaceOnUse"
      cx="0"
      cy={lace_center.y}
      r={dye_radius}
    >
      for ring in Ring.all { <stop offset="{ring.percent}%" stop-color={ring.color}/> }
    </radialGradient>
  </svg>
}

fn pieces(stencils: Stencils, is_down: Bool) -> Text {
  path_of(tiles.filter(tile => remains(stencils, tile) and tile.points_down() == is_down))
}

pub view Keepsake(stencils: Stencils) {
  <svg class="keepsake" viewBox="-270 0 540 468" aria-hidden="true">
    <path d={pieces(stencils, false)}/>
    <path d={pieces(stencils, true)} opacity={facet_opacity}/>
  </svg>
}
