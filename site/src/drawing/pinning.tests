import random
import ../rules/grid { strips }
import ./shapes { lace_center }

fn expect_large_and_apart(pinned: [Strip]) {
  Pinning { pins, radius, frame } = pinning_for(pinned, true)
  expect 2.0 * radius * 351.0 / frame.width() >= 24.0

  // The most crowded pins that have been found shrink the lace by a third.
  expect frame.width() < lace_frame.width() / 0.6
  for at, pin in pins {
    expect frame.left <= pin.head.x - radius and pin.head.x + radius <= frame.right
    expect frame.top <= pin.head.y - radius and pin.head.y + radius <= frame.bottom
    for other in pins[..at] { expect pin.head.distance(other.head) > 2.0 * radius }

    // It's further out along the line that shapes.tests finds to be its strip's.
    usual = pin_for(pinned[at], [])
    expect pin.entry == usual.entry
    detour =
      pin.head.distance(usual.head) + usual.head.distance(pin.entry) - pin.head.distance(pin.entry)
    expect detour.abs() < 0.001
  }
}

test "on a phone, any run of up to 16 neighboring pins is large, in the frame and apart" {
  for first in 0..81 {
    for count in 1..=16 {
      expect_large_and_apart(List.filled_by(count, at => strips[(first + at) % 81]))
    }
  }
}

test "so are 16 pins that are scattered, or bunched together" (seed: u32) {
  var rng = random.new(seed)
  (first, spread) = (rng.below(81), 16 + rng.below(66))
  chosen = rng.sample(List.filled_by(spread, at => strips[(first + at) % 81]), 16)
  expect_large_and_apart(strips.filter(strip => chosen.has(strip)))
}

test "names are in the frame, near their pins, and clear of every head and of one another" {
  var rng = random.new(1)
  for count in [6, 11, 16, 40, 81] {
    for _ in 0..100 {
      chosen = rng.sample(strips, count)
      pinning = pinning_for(strips.filter(strip => chosen.has(strip)), rng.below(2) == 0)
      Pinning { pins, radius, frame } = copy pinning
      named = rng.sample(List.filled_by(count, at => at), 4)
      places = pinning.name_places(named)
      expect places[0].distance(pins[named[0]].head) < 8.0 * radius
      for at, place in places {
        expect frame.around(place, radius) == frame
        for pin in pins { expect pin.head.distance(place) > 2.1 * radius }
        for other in places[..at] { expect other.distance(place) > 2.2 * radius }
      }
    }
  }
}
