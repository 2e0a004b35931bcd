// Stencils and clues for the other tests to share.
import ./clue { Clue }
import ./counting { Crossing }
import ./grid { Row, Strip }
import ./puzzle { Puzzle }
import ./stencils { stencils_from }

// Pascal's triangle modulo 3, which drops every triangle that points down.
pub const pascal = stencils_from("##.##.#.# ##.##.#.# ##.##.#.#")

// These have no symmetry and keep cells that point down, so they show up a swap or a wrong turn.
pub const uneven = stencils_from("###.###.# #.##.#### ###.####.")

pub fn top_row(row: Row, count: Int) -> Clue {
  Clue { crossing: Crossing(Strip { corner: :top, row }), count }
}

pub fn counts_of(puzzle: Puzzle) -> Text {
  puzzle.clues.map(clue => "{clue.name()}={clue.count}").join(" ")
}
