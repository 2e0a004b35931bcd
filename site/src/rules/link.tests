import random
import ./stencils { stencils_from }

test "a link gives back its stencils and pins, however they're spelled" (
  stencils: Stencils,
  is_pinned: [Bool; 81],
  seed: u8,
) {
  var rng = random.new(seed)
  link = Link { stencils, pins: strips.filter(it => is_pinned[27 * Int(it.corner) + it.row]) }
  expect Link.read(link.text()) == link

  var spelled = "lace-{link.text()[5..12].upper_ascii()}"
  for pin in rng.sample(link.pins, link.pins.size) {
    spelled.add("-{if rng.below(2) == 0 { pin.name() } else { pin.name().lower_ascii() }}")
  }

  expect Link.read(spelled) == link
}

// Links like this have been sent, so mend the code if this fails.
test "a pin's name stands for its own strip, and pins are written by letter and then number" {
  link = Link.read("lace-4EAA43F-c19-C16-b9-A6-C4-c2") else panic("it's well formed")
  expect link.stencils == stencils_from("#.#.##.## ##.#####. #.######.")
  expect link.pins.map(pin => (pin.corner, pin.row))
    == [(:top, 5), (:right, 8), (:left, 1), (:left, 3), (:left, 15), (:left, 18)]
  expect link.text() == "lace-4eaa43f-A6-B9-C2-C4-C16-C19"
}

test "an unknown or repeated strip is refused" {
  ending =
    each("-c19", "-A6", "-A28", "-A0", "-A07", "-D1", "-", "--A1", "-A+1", "-A1 ", "-А1", "A1")
  expect Link.read("lace-4eaa43f-A6-B9-C2-C4-C16-C19{ending}") is none
}

test "pins have to follow a lace's code" {
  expect Link.read(each("lace-4eaa43f-", "gentle-1-A3", "lace-A3", "LACE-4eaa43f-A3", "lace", ""))
    is none
}
