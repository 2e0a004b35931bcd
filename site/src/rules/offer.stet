// The puzzle that the studio offers for a design. It's judged as its link will open it.
import ./challenge { Challenge }
import ./clue { are_on, strips_of }
import ./design { Design }
import ./generator { puzzle_for }
import ./grid { Strip, strips }
import ./level { Level, level_of }
import ./link { Link }
import ./puzzle { count_alike, makes_a_puzzle }
import ./stencils { Stencils }

// A plain link names no pins, so `pins` has those that it opens.
pub data Offer { link: Link, pins: List<Strip>, level: Level }

pub fn offer_for(design: Design) -> Offer? {
  // The link opens the lace, the pins and the level that are shown with it.
  claim if result is some(offer) {
    Challenge.linked(offer.link) is some(opened)
      and opened.puzzle.solution == design.stencils
      and are_on(opened.puzzle.clues, offer.pins)
      and level_of(opened.puzzle) == offer.level
  }

  // The designer's own pins are always named, and are never swapped for the page's.
  claim if result is some(offer) {
    if design.own_pins() is some(own) {
      offer.link.pins == own and offer.pins == own
    } else {
      offer.link.pins.is_empty()
    }
  }

  // All that's refused is what other stencils would fit too.
  claim (result is not none) == makes_a_puzzle(design.stencils, design.own_pins() else strips)

  // A link that named no pins would be a plain one, and open the page's.
  if design.own_pins() is some([]) {
    // With no pins, any other stencils fit.
    prove count_alike(design.stencils.with_item_at(0, not design.stencils[0]), design.stencils, [])
    return none
  }

  link = Link { stencils: design.stencils, pins: design.own_pins() else [] }
  puzzle = (try Challenge.linked(link)).puzzle
  Offer { link, pins: strips_of(puzzle.clues), level: level_of(puzzle) }
}

// The pins of a plain link. A lace with a twin has no such link, and so has none.
pub fn plain_pins(stencils: Stencils) -> List<Strip> {
  claim if Challenge.linked(Link { stencils }) is some(opened) {
    are_on(opened.puzzle.clues, result)
  }

  puzzle = puzzle_for(stencils) else return []
  strips_of(puzzle.clues)
}
