import random
import ./grid { strips }
import ./link { Link }
import ./puzzle { clues_on, search_for_rival }

test "the sieve agrees with the search, as pins are added until there's one answer" (
  solution: Stencils,
  seed: u8,
) {
  set_time_limit(120s)
  var rng = random.new(seed)
  clues = clues_on(solution, rng.sample(strips, 81))
  for count in [0, 8, 12, 18, 81] {
    expect has_rival(solution, clues[..count])
      == (search_for_rival(solution, clues[..count]) is not none)
  }
}

// A1 is one tile, which remains in an eighth of all stencils.
expect ways_to_meet(Clue([true; 27], strips[0])) == 1 << 24

// The page can't respond while a link's pins are checked. The first two are the slowest that were
// found for the search by cells, the next two for a sieve that broke up its kinds at each count of
// 0, and the last two for this one.
test "the slowest links that have been found are decided in good time" {
  set_time_limit(30s)
  (name, is_refused) = each(
    ("lace-1f65e5d-A20-A21-A22-A24-B18-B19-B27", true),
    ("lace-7ec0ed1-A20-A22-A24-B18-B27-C19-C27", true),
    ("lace-68b7e8c-A1-A22-A24-B19-C9-C10-C15-C18-C23-C24-C27", true),
    (
      "lace-651b7d2-A2-A19-A20-A21-A22-A24-A25-A26-A27-B5-B6-B7-B8-B9-B10-B16-B18-B19-C12-C18-C21-C23-C25-C27",
      true,
    ),
    (
      "lace-058fca1-A9-A14-A16-A18-A19-A25-B1-B5-B9-B14-B16-B17-B20-B25-C4-C12-C14-C16-C17-C27",
      false,
    ),
    ("lace-38be735-A8-A15-A18-A23-A27-B14-B25-B27-C1-C9-C14-C16-C25", false),
  )
  link = Link.read(name) else panic("it's well formed")
  expect has_rival(link.stencils, clues_on(link.stencils, link.pins)) == is_refused
}
