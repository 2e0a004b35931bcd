import random
import ./grid { strips }
import ./puzzle { clues_on, find_rival }

test "the sieve agrees with the search, as pins are added until there's one answer" (
  solution: Stencils,
  seed: u8,
) {
  set_time_limit(120s)
  var rng = random.new(seed)
  clues = clues_on(solution, rng.sample(strips, 81))
  for count in [0, 8, 12, 18, 81] {
    expect has_rival(solution, clues[..count]) == (find_rival(solution, clues[..count]) is not none)
  }
}

// A1 is one tile, which remains in an eighth of all stencils.
expect ways_to_meet(Clue([true; 27], strips[0])) == 1 << 24
