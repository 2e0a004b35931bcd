// Where pins and their names go, and how large they are. Lengths are in the drawing's own units, in
// which a tile's side is 20, and a row is about 17.3 high.
import ../rules/grid { Strip }
import ./shapes { Frame, Point, lace_frame, out_from, row_height, third_of_a_turn }

// A count is written on the head of a pin, which points along the middle of its strip.
pub data Pin { head: Point, bends: List<Point> = [], entry: Point }

pub fn Pin.shaft(self) -> List<Point> { [@head] + @bends + [@entry] }

// The pins are in the order of their strips, and the frame has room for them all.
pub data Pinning { pins: List<Pin>, radius: F64, frame: Frame }

pub fn pinning_for(pinned: [Strip], is_narrow: Bool) -> Pinning {
  if not is_narrow { return on_a_wide_screen(pinned) }
  large_on_a_phone(pinned) else small_on_a_phone(pinned)
}

fn framed(take pins: List<Pin>, radius: F64) -> Pinning {
  var frame = lace_frame
  for pin in pins { frame = frame.around(pin.head, radius) }
  Pinning { pins, radius, frame }
}

// Straight pins

// A head is wider than a strip, so of two that are side by side, one stands further out. Its
// `long_length` leaves about 3 or 4 between their heads.
table Straight | radius: F64 | long_length: F64 {
  // The usual frame has room for any of these.
  wide_screen  | 15.0        | 68.0
  // This is the largest head that's clear of the shaft in the next row.
  phone        | 17.0        | 74.0
}

// Any other straight pin has this length, which keeps its head off the lace.
const usual_length = 30.0

fn on_a_wide_screen(pinned: [Strip]) -> Pinning {
  size = Straight.wide_screen
  Pinning { pins: staggered(pinned, size), radius: size.radius, frame: lace_frame }
}

fn small_on_a_phone(pinned: [Strip]) -> Pinning {
  framed(staggered(pinned, :phone), Straight.phone.radius)
}

fn staggered(pinned: [Strip], size: Straight) -> List<Pin> {
  pinned.map(strip => {
    is_crowded =
      pinned.any(other => other.corner == strip.corner and (other.row - strip.row).abs() == 1)
    is_long = is_crowded and strip.row % 2 == 1
    straight_pin(strip, if is_long { size.long_length } else { usual_length })
  })
}

fn straight_pin(strip: Strip, length: F64) -> Pin {
  Pin { head: out_from(strip, length), entry: out_from(strip, 0.0) }
}

// Large pins, which bend

// A puzzle with more pins than this has no room on a phone for heads that suit a finger.
const most_large_pins = 16

// That's 24 pixels of the 351 that a screen of 390 has between its margins and a scroll bar.
const least_share_of_width = 24.0 / 351.0

// This is the least whole radius that has that share of the usual frame.
const smallest_radius = 23.0

// Any larger head would only be 24 pixels across if the lace were under 200.
const largest_radius = 32.0

// This leaves room for the ring round a chosen pin.
const head_gap = 3.0

// This is kept clear between a head and the middle of another pin's shaft.
const shaft_gap = 4.0

// How long a bend of one row is. A wider one gets longer too, so that its neighbors stay distinct.
const bend_length = 20.0

// This much of a bent pin, at its point, is still in line with its strip.
const point_length = 8.0

// It's none if there's no room for them.
fn large_on_a_phone(pinned: [Strip]) -> Pinning? {
  if pinned.size > most_large_pins { return none }

  // Crowded pins widen the frame, which shrinks the picture, so their heads have to be larger
  // still.
  var radius = smallest_radius
  while radius <= largest_radius {
    pinning = framed(spread_out(pinned, radius), radius)
    if 2.0 * radius / pinning.frame.width() >= least_share_of_width { return pinning }
    radius += 0.5
  }

  none
}

// A large head would cover its neighbor's shaft, so neighbors bend apart. Each pin is then made
// just long enough for its head to clear those before it.
fn spread_out(pinned: [Strip], radius: F64) -> List<Pin> {
  shifts = pinned.map(strip => shift_of(strip, pinned, (radius + shaft_gap) / row_height))

  // The pins on one side all do their bending in the same band, which no head reaches into.
  var bands = [0.0; 3]
  for at, strip in pinned {
    edit band = bands[Int(strip.corner)]
    if shifts[at] != 0.0 {
      band = max(band, point_length + bend_length * shifts[at].abs().sqrt())
    }
  }

  var pins = List<Pin>()
  for at, strip in pinned {
    band = bands[Int(strip.corner)]
    var length = max(1.5 * radius, band + 1.2 * radius)
    loop {
      pin = bent_pin(strip, length, shifts[at], band)
      if pins.all(other => other.head.distance(pin.head) >= 2.0 * radius + head_gap) {
        pins.push(pin)
        break
      }

      length += 1.0
    }
  }

  pins
}

// How many rows a pin moves, so that those on its side are `spacing` rows apart and still in order.
// It's halfway between where the pins before it would push it, and where those after it would.
fn shift_of(strip: Strip, pinned: [Strip], spacing: F64) -> F64 {
  rows = pinned.filter(other => other.corner == strip.corner).map(other => other.row).sorted()
  own = rows.count(row => row < strip.row)
  var onward = 0.0, back = 0.0
  for at, row in rows {
    push = F64(own - at) * spacing - F64(Int(strip.row) - row)
    if at < own { onward = max(onward, push) } else { back = min(back, push) }
  }

  // None moves past the last strip, where it would widen the frame most.
  room = F64(26 - strip.row) - F64(rows.size - 1 - own) * spacing
  min((onward + back) / 2.0, room)
}

// A pin whose head stands `shift` rows to one side. It's straight again from `straight_from` on.
fn bent_pin(strip: Strip, length: F64, shift: F64, straight_from: F64) -> Pin {
  if shift == 0.0 { return straight_pin(strip, length) }
  Pin {
    head: out_from(strip, length, shift: shift),
    bends: [out_from(strip, straight_from, shift: shift), out_from(strip, point_length)],
    entry: out_from(strip, 0.0),
  }
}

// Names

// A name is about as large as a head, and is given a circle of this many radii.
const name_room = 1.15

// Where to write the names of the pins at these positions, so that none covers a head or a name.
pub fn Pinning.name_places(self, named: [Int]) -> List<Point> {
  var places = List<Point>()
  for at in named { places.push(@name_place(@pins[at], places)) }
  places
}

// The nearest place that has room. There's always some on the lace itself.
fn Pinning.name_place(self, pin: Pin, taken: [Point]) -> Point {
  var distance = (1.2 + name_room) * @radius
  loop {
    // Straight on from the head is best, and then further and further round it.
    for twelfths in [0, 1, -1, 2, -2, 3, -3, 4, -4, 5, -5, 6] {
      place = pin.beside_head(twelfths, distance)
      if @has_room(place, taken) { return place }
    }

    distance += 4.0
  }
}

// A point at some distance from the head. With no turn, it's straight on from the shaft.
fn Pin.beside_head(self, twelfths_of_a_turn: Int, distance: F64) -> Point {
  neck = @bends.first() else @entry
  angle =
    (@head.y - neck.y).atan2(@head.x - neck.x) + F64(twelfths_of_a_turn) * third_of_a_turn / 4.0
  Point { x: @head.x + distance * angle.cos(), y: @head.y + distance * angle.sin() }
}

fn Pinning.has_room(self, place: Point, taken: [Point]) -> Bool {
  @frame.around(place, name_room * @radius) == @frame
    and @pins.all(pin => pin.head.distance(place) >= (1.0 + name_room) * @radius)
    and taken.all(other => other.distance(place) >= 2.0 * name_room * @radius)
}
