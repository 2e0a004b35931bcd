import random { Rng }
import ../rules/grid { strips, tiles }
import ./shapes { strip_corners, tile_shape }

// Its sign tells which side of the line the point is on.
fn turn(a: Point, b: Point, point: Point) -> F64 {
  (b.x - a.x) * (point.y - a.y) - (b.y - a.y) * (point.x - a.x)
}

// The line goes on past both points.
fn distance_from_line(point: Point, a: Point, b: Point) -> F64 {
  turn(a, b, point).abs() / a.distance(b)
}

fn distance_from_segment(point: Point, a: Point, b: Point) -> F64 {
  (across, down) = (b.x - a.x, b.y - a.y)
  share = ((point.x - a.x) * across + (point.y - a.y) * down) / (across * across + down * down)
  along = share.clamp(0.0, 1.0)
  point.distance(Point { x: a.x + along * across, y: a.y + along * down })
}

fn distance_from_shaft(point: Point, pin: Pin) -> F64 {
  shaft = pin.shaft()
  var least = point.distance(pin.head)
  for at in 1..shaft.size {
    least = min(least, distance_from_segment(point, shaft[at - 1], shaft[at]))
  }

  least
}

fn shafts_cross(one: Pin, other: Pin) -> Bool {
  (first, second) = (one.shaft(), other.shaft())
  for at in 1..first.size {
    for other_at in 1..second.size {
      (a, b, c, d) = (first[at - 1], first[at], second[other_at - 1], second[other_at])
      if turn(a, b, c) * turn(a, b, d) < 0.0 and turn(c, d, a) * turn(c, d, b) < 0.0 { return true }
    }
  }

  false
}

fn lone_pin(strip: Strip) -> Pin { pinning_for([strip], false).pins[0] }

// What a player needs of any pins on a screen 390 pixels wide, of which the picture has 351 or
// more.
fn expect_easy_to_read(pinned: [Strip]) {
  Pinning { pins, radius, frame } = pinning_for(pinned, true)
  pixels = 351.0 / frame.width()
  expect 540.0 * pixels >= 200.0
  expect 2.0 * radius * pixels >= if pinned.size <= 16 { 24.0 } else { 18.0 }
  for at, pin in pins {
    expect frame.around(pin.head, radius) == frame

    // However it bends, its point is on the line that the first test finds to be its strip's.
    usual = lone_pin(pinned[at])
    last = pin.bends.last() else pin.head
    expect pin.entry == usual.entry and turn(usual.entry, usual.head, last).abs() < 0.001
    expect last.distance(usual.head) < max(last.distance(pin.entry), usual.head.distance(pin.entry))

    for other_at, other in pins {
      if other_at == at { continue }
      expect pin.head.distance(other.head) > 2.0 * radius
      expect distance_from_shaft(pin.head, other) > radius
      expect not shafts_cross(pin, other)
      for point in pin.shaft() { expect distance_from_shaft(point, other) > 4.0 }
    }
  }
}

// Pins in up to four bunches, which often meet at the lace's corners.
fn random_pins(edit rng: Rng, count: Int) -> List<Strip> {
  centers = List.filled_by(1 + rng.below(4), _ => if rng.below(2) == 0 {
    27 * rng.below(3)
  } else {
    rng.below(81)
  })

  var chosen = Set<Strip>(), reach = 1
  while chosen.size < count {
    at = centers[rng.below(centers.size)] + rng.below(2 * reach) - reach
    strip = strips[at.floor_mod(81)]
    if not chosen.has(strip) { chosen.add(strip) } else if rng.below(4) == 0 { reach += 1 }
  }

  strips.filter(strip => chosen.has(strip))
}

test "a pin points along the tiles of its own strip, and the strip's outline hugs them" {
  for at, pin in pinning_for(strips, false).pins {
    strip = strips[at]
    for tile in tiles {
      is_on_line =
        distance_from_line(tile_shape(tile).center, pin.head, pin.entry) < row_height / 2.0
      expect is_on_line == strip.holds(tile)
    }

    for corner in strip_corners(strip) {
      expect (distance_from_line(corner, pin.head, pin.entry) - row_height / 2.0).abs() < 0.001
    }
  }
}

test "on a wide screen, no two pinheads overlap, however many strips are pinned" {
  all = pinning_for(strips, false)
  for at, a in strips {
    for other_at, b in strips {
      if a == b { continue }
      pair = pinning_for([a, b], false)
      expect pair.pins[0].head.distance(pair.pins[1].head) > 2.0 * pair.radius
      expect all.pins[at].head.distance(all.pins[other_at].head) > 2.0 * all.radius
    }
  }
}

test "a strip's tiles are listed in order from its pin" {
  for strip in strips {
    distances = strip.tiles().map(tile => tile_shape(tile).center.distance(lone_pin(strip).head))
    for at in 1..distances.size { expect distances[at - 1] < distances[at] }
  }
}

test "on a phone, any run of up to 16 neighboring pins is large, in the frame and apart" {
  for first in 0..81 {
    for count in 1..=16 {
      expect_easy_to_read(List.filled_by(count, at => strips[(first + at) % 81]))
    }
  }
}

test "so are 16 pins that are scattered, or bunched together" (seed: u32) {
  var rng = random.new(seed)
  (first, spread) = (rng.below(81), 16 + rng.below(66))
  chosen = rng.sample(List.filled_by(spread, at => strips[(first + at) % 81]), 16)
  expect_easy_to_read(strips.filter(strip => chosen.has(strip)))
}

test "on a phone, any pins leave the lace 200 wide, and no head covers another or its shaft" {
  var rng = random.new(1)
  for _ in 0..1000 { expect_easy_to_read(random_pins(edit rng, 16)) }
  for count in 1..=81 {
    for _ in 0..10 { expect_easy_to_read(random_pins(edit rng, count)) }
  }
}

test "so it is while pins are moved, one at a time, to make the lace as small as they can" {
  set_time_limit(120s)
  var rng = random.new(each(0..8))
  var pinned = random_pins(edit rng, 16)
  for _ in 0..400 {
    (dropped, added) = (pinned[rng.below(pinned.size)], strips[rng.below(81)])
    if pinned.has(added) { continue }
    moved = strips.filter(strip => strip == added or (strip != dropped and pinned.has(strip)))
    expect_easy_to_read(moved)
    if pinning_for(moved, true).frame.width() >= pinning_for(pinned, true).frame.width() {
      pinned = moved
    }
  }
}

test "names are in the frame, near their pins, and clear of every head and of one another" {
  var rng = random.new(1)
  for count in [6, 11, 16, 40, 81] {
    for _ in 0..100 {
      chosen = rng.sample(strips, count)
      pinning = pinning_for(strips.filter(strip => chosen.has(strip)), rng.below(2) == 0)
      Pinning { pins, radius, frame } = copy pinning
      named = rng.sample(List.filled_by(count, at => at), 4)
      places = pinning.name_places(named)
      expect places[0].distance(pins[named[0]].head) < 8.0 * radius
      for at, place in places {
        expect frame.around(place, radius) == frame
        for pin in pins { expect pin.head.distance(place) > 2.1 * radius }
        for other in places[..at] { expect other.distance(place) > 2.2 * radius }
      }
    }
  }
}
