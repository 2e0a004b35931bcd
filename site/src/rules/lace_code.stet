// A short name for any stencils, by which a link can carry a puzzle. The cells are scrambled so
// that nobody reads the answer off the link by accident, but it's no secret from someone who tries.
import ./stencils { Stencils }

const modulus = 1 << 27

// Multiplying by one of these undoes multiplying by the other.
const scramble = 82_951_331
const unscramble = 101_766_923

pub fn encode(stencils: Stencils) -> Text {
  var bits = 0
  for is_kept in reverse stencils {
    bits = 2 * bits + if is_kept { 1 } else { 0 }
  }

  "lace-{(bits * scramble % modulus).hex(7)}"
}

pub fn decode(name: Str) -> Stencils? {
  digits = try name.strip_prefix("lace-")
  number = try digits.parse_digits(16)
  if digits.size != 7 or number >= modulus { return none }
  bits = number * unscramble % modulus
  var stencils = [false; 27]
  for cell in 0..27 { stencils[cell] = ((bits >> cell) & 1) == 1 }
  stencils
}
