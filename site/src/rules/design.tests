import json
import ./stencils { stencils_from }

const lace = stencils_from("#.#.##.## ##.#####. #.######.")

fn read_design(more: Str) -> Design? {
  json.try_decode<Design>("\{\"stencils\": {json.encode(lace)}{more}}")
}

fn names_of(design: Design) -> Text? { (try design.own_pins()).map(pin => pin.name()).join(" ") }

test "a design that was saved before pins could be chosen has none of its own" {
  design = read_design("") else panic("it's as the page wrote it")
  expect design.stencils == lace and design.own_pins() is none
}

test "saved pins are read by letter and then number, and each just once" {
  (a3, c10) = (`{"corner": "top", "row": 2}`, `{"corner": "left", "row": 9}`)
  design = read_design(", \"chosen\": [{c10}, {a3}, {c10}]") else panic("they're strips")
  expect names_of(design) == "A3 C10"
}

test "a save that pins an unknown strip isn't read" {
  pin = each(`{"corner": "top", "row": 27}`, `{"corner": "bottom", "row": 0}`)
  expect read_design(", \"chosen\": [{pin}]") is none
}

test "taking off the last pin doesn't leave the choice to the page, even after a save" {
  plain = Design.of(lace) else panic("no stencil is empty")
  bare = plain.with_pin_switched(strips[0], [strips[0]])
  expect json.try_decode<Design>(json.encode(bare)).map(design => names_of(design))
    == some(some(""))
  expect bare.without_own_pins() == plain
}
