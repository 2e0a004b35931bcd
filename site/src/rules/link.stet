// What a link to a puzzle outside the book says: its stencils, and perhaps its pins.
import ./grid { Strip, strips }
import ./lace_code
import ./stencils { Stencils }

// A plain link has no pins, and leaves them to be chosen as it's opened.
pub data Link { stencils: Stencils, pins: List<Strip> = [] }

// Pins may be in either case and any order. They come back by letter and then number.
pub fn Link.read(text: Str) -> Link? {
  words = text.split('-').list()
  if words.size < 2 { return none }
  Link {
    stencils: try lace_code.decode("{words[0]}-{words[1]}"),
    pins: try strips_named(words[2..].map(word => word.upper_ascii())),
  }
}

// It's none if a name is unknown or repeated.
fn strips_named(names: [Text]) -> List<Strip>? {
  claim if result is some(named) {
    named.size == names.size and every strip: Strip {
      named.has(strip) == (strips.has(strip) and names.has(strip.name()))
    }
  }

  named = strips.filter(strip => names.has(strip.name()))
  if named.size == names.size { named } else { none }
}

// The spelling that the page writes, and saves under.
pub fn Link.text(self) -> Text {
  lace_code.encode(@stencils) + @pins.map(pin => "-{pin.name()}").join("")
}
