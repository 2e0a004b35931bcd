import random
import ./generator { random_stencils }
import ./grid { tiles }
import ./puzzle { clues_on, search_for_rival }
import ./stencils { Stencils, stencils_from }

fn pinned(stencils: Stencils, pins: [Strip]) -> Design {
  plain = Design.of(stencils) else panic("no stencil is empty")
  var design = plain.with_pin_switched(strips[0], [strips[0]])
  for pin in pins {
    design = design.with_pin_switched(pin, design.own_pins() else [])
  }

  design
}

// The claims stop at the Link, so this goes on through its text.
test "an offer's text opens its lace, pins and level, whatever order the pins were put on in" {
  set_time_limit(120s)
  var rng = random.new(1)
  var offers = 0
  for count in [0, 1, 6, 9, 12, 16, 24, 40, 81] {
    for _ in 0..4 {
      (stencils, pins) = (random_stencils(edit rng), rng.sample(strips, count))
      offered = offer_for(pinned(stencils, pins))
      expect (offered is none) == (search_for_rival(stencils, clues_on(stencils, pins)) is not none)
      offer = offered else continue
      opened = (Challenge.named(offer.link.text()) else panic("it was offered")).puzzle
      expect opened.solution == stencils and level_of(opened) == offer.level
      expect strips_of(opened.clues) == offer.pins
      expect offer.pins.size == count and pins.all(pin => offer.pins.has(pin))
      offers += 1
    }
  }

  expect offers >= 12
}

test "pins that are all 0 aren't offered, since their link would be refused" {
  tip = stencils_from("#........ #........ #........")
  pins = strips.filter(strip => not strip.holds(tiles[0]))
  expect offer_for(pinned(tip, pins)) is none
  expect offer_for(pinned(tip, pins + [strips[0]])) is not none
}
