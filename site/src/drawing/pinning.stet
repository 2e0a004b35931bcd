// Where a puzzle's pins go, and how large they are.
import ../rules/grid { Strip }
import ./shapes {
  Frame, Pin, Point, bent_pin, lace_frame, pin_for, pin_radius, point_length, row_height,
}

// The pins are in the order of their strips, and the frame has room for them all.
pub data Pinning { pins: List<Pin>, radius: F64, frame: Frame }

// A puzzle with more pins than this has no room on a phone for heads that suit a finger.
const most_large_pins = 16

// That's 24 pixels of the 351 that a screen of 390 has between its margins and a scroll bar.
const least_share_of_width = 24.0 / 351.0

// Any larger head would only be 24 pixels across if the lace were under 200.
const largest_radius = 32.0

// This leaves room for the ring round a chosen pin.
const head_gap = 3.0

// This is kept clear between a head and the middle of another pin's shaft.
const shaft_gap = 4.0

// How long a bend of one row is. A wider one gets longer too, so that its neighbors stay distinct.
const bend_length = 20.0

pub fn pinning_for(pinned: [Strip], is_narrow: Bool) -> Pinning {
  if not is_narrow {
    return Pinning {
      pins: pinned.map(strip => pin_for(strip, pinned)),
      radius: pin_radius,
      frame: lace_frame,
    }
  }

  // Crowded pins widen the frame, which shrinks the picture, so their heads have to be larger
  // still.
  var radius = 23.0
  while pinned.size <= most_large_pins and radius <= largest_radius {
    pinning = framed(spread_out(pinned, radius), radius)
    if 2.0 * radius / pinning.frame.width() >= least_share_of_width { return pinning }
    radius += 0.5
  }

  framed(pinned.map(strip => pin_for(strip, pinned, longer: 74.0)), 17.0)
}

// A large head would cover its neighbor's shaft, so neighbors bend apart. Each pin is then made
// just long enough for its head to clear those before it.
fn spread_out(pinned: [Strip], radius: F64) -> List<Pin> {
  shifts = pinned.map(strip => shift_of(strip, pinned, (radius + shaft_gap) / row_height))

  // The pins on one side all do their bending in the same band, which no head reaches into.
  var bands = [0.0; 3]
  for at, strip in pinned {
    edit band = bands[Int(strip.corner)]
    if shifts[at] != 0.0 {
      band = max(band, point_length + bend_length * shifts[at].abs().sqrt())
    }
  }

  var pins = List<Pin>()
  for at, strip in pinned {
    band = bands[Int(strip.corner)]
    var length = max(1.5 * radius, band + 1.2 * radius)
    loop {
      pin = bent_pin(strip, length, shifts[at], band)
      if pins.all(other => other.head.distance(pin.head) >= 2.0 * radius + head_gap) {
        pins.push(pin)
        break
      }

      length += 1.0
    }
  }

  pins
}

// How many rows a pin moves, so that those on its side are `spacing` rows apart and still in order.
// It's halfway between where the pins before it would push it, and where those after it would.
fn shift_of(strip: Strip, pinned: [Strip], spacing: F64) -> F64 {
  rows = pinned.filter(other => other.corner == strip.corner).map(other => other.row).sorted()
  own = rows.count(row => row < strip.row)
  var onward = 0.0, back = 0.0
  for at, row in rows {
    push = F64(own - at) * spacing - F64(Int(strip.row) - row)
    if at < own { onward = max(onward, push) } else { back = min(back, push) }
  }

  // None moves past the last strip, where it would widen the frame most.
  room = F64(26 - strip.row) - F64(rows.size - 1 - own) * spacing
  min((onward + back) / 2.0, room)
}

fn framed(take pins: List<Pin>, radius: F64) -> Pinning {
  var frame = lace_frame
  for pin in pins { frame = frame.around(pin.head, radius) }
  Pinning { pins, radius, frame }
}

// A name is about as large as a head, and is given a circle of this many radii.
const name_room = 1.15

// Where to write the names of the pins at these positions, so that none covers a head or a name.
pub fn Pinning.name_places(self, named: [Int]) -> List<Point> {
  var places = List<Point>()
  for at in named { places.push(@name_place(@pins[at], places)) }
  places
}

// The nearest place that has room. There's always some on the lace itself.
fn Pinning.name_place(self, pin: Pin, taken: [Point]) -> Point {
  var distance = (1.2 + name_room) * @radius
  loop {
    // Beyond the head is best, and then further and further round it.
    for twelfths in [0, 1, -1, 2, -2, 3, -3, 4, -4, 5, -5, 6] {
      place = pin.beside_head(twelfths, distance)
      if @has_room(place, taken) { return place }
    }

    distance += 4.0
  }
}

fn Pinning.has_room(self, place: Point, taken: [Point]) -> Bool {
  @frame.around(place, name_room * @radius) == @frame
    and @pins.all(pin => pin.head.distance(place) >= (1.0 + name_room) * @radius)
    and taken.all(other => other.distance(place) >= 2.0 * name_room * @radius)
}
