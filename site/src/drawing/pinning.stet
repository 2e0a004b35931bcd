// Where a puzzle's pins go, and how large they are.
import ../rules/grid { Strip }
import ./shapes { Frame, Pin, Point, lace_frame, pin_for, pin_of_length, pin_radius }

// The pins are in the order of their strips, and the frame has room for them all.
pub data Pinning { pins: List<Pin>, radius: F64, frame: Frame }

// A puzzle with more pins than this has no room on a phone for heads that suit a finger.
const most_large_pins = 16

// That's 24 pixels of the 351 that a screen of 390 has between its margins and a scroll bar.
const least_share_of_width = 24.0 / 351.0

// This leaves room for the ring round a chosen pin.
const head_gap = 3.0

pub fn pinning_for(pinned: [Strip], is_narrow: Bool) -> Pinning {
  if not is_narrow {
    return Pinning {
      pins: pinned.map(strip => pin_for(strip, pinned)),
      radius: pin_radius,
      frame: lace_frame,
    }
  }

  if pinned.size > most_large_pins {
    return framed(pinned.map(strip => pin_for(strip, pinned, longer: 74.0)), 17.0)
  }

  // Crowded pins widen the frame, which shrinks the picture, so their heads have to be larger
  // still.
  var radius = 23.0
  loop {
    pinning = framed(spread_out(pinned, radius), radius)
    if 2.0 * radius / pinning.frame.width() >= least_share_of_width { return pinning }
    radius += 0.5
  }
}

// Each pin is made just long enough for its head to clear those before it.
fn spread_out(pinned: [Strip], radius: F64) -> List<Pin> {
  var pins = List<Pin>()
  for strip in pinned {
    var length = 1.5 * radius
    loop {
      pin = pin_of_length(strip, length)
      if pins.all(other => other.head.distance(pin.head) >= 2.0 * radius + head_gap) {
        pins.push(pin)
        break
      }

      length += 1.0
    }
  }

  pins
}

fn framed(take pins: List<Pin>, radius: F64) -> Pinning {
  var frame = lace_frame
  for pin in pins { frame = frame.around(pin.head, radius) }
  Pinning { pins, radius, frame }
}

// A name is about as large as a head, and is given a circle of this many radii.
const name_room = 1.15

// Where to write the names of the pins at these positions, so that none covers a head or a name.
pub fn Pinning.name_places(self, named: [Int]) -> List<Point> {
  var places = List<Point>()
  for at in named { places.push(@name_place(@pins[at], places)) }
  places
}

// The nearest place that has room. There's always some on the lace itself.
fn Pinning.name_place(self, pin: Pin, taken: [Point]) -> Point {
  var distance = (1.2 + name_room) * @radius
  loop {
    // Beyond the head is best, and then further and further round it.
    for twelfths in [0, 1, -1, 2, -2, 3, -3, 4, -4, 5, -5, 6] {
      place = pin.beside_head(twelfths, distance)
      if @has_room(place, taken) { return place }
    }

    distance += 4.0
  }
}

fn Pinning.has_room(self, place: Point, taken: [Point]) -> Bool {
  @frame.around(place, name_room * @radius) == @frame
    and @pins.all(pin => pin.head.distance(place) >= (1.0 + name_room) * @radius)
    and taken.all(other => other.distance(place) >= 2.0 * name_room * @radius)
}
