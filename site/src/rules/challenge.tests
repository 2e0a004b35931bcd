import random
import ./grid { positions, strips, tiles }
import ./lace_code
import ./samples { counts_of }
import ./stencils { Stencils, cell_at, is_echo, stencils_from }

// A link holds only the stencils, so a change to the generator could give two friends different
// counts, or change them under someone's saved marks.
test "a link that's been sent goes on opening the same puzzle" {
  (name, picture, counts) = each(
    ("lace-30e435d", "######### ######### #########", "A3=5 A7=13 A16=31 A22=43 B2=3 C8=15 C10=19"),
    (
      "lace-3bb20c5",
      "###.###.# #.##.#### ###.####.",
      "A1=1 A3=4 A7=10 A16=14 A22=20 B1=0 B2=2 B12=5 B27=15 C8=15",
    ),
    (
      "lace-50a9d5d",
      "######### .###.###. ##.##.#.#",
      "A16=14 A23=30 A24=31 B8=6 B12=7 B27=15 C4=5 C5=6 C19=10 C21=14",
    ),
    (
      "lace-4d092f1",
      "##.##.#.# ##.##.#.# ##.##.#.#",
      "A1=1 A3=3 A6=6 A7=3 B1=1 B2=2 B27=27 C1=1 C2=2 C5=4 C10=2 C19=3",
    ),
  )
  challenge = Challenge.named(name) else panic("it has no twin")
  expect challenge.puzzle.solution == stencils_from(picture)
  expect counts_of(challenge.puzzle) == counts
  expect challenge.first_marks() == blank
}

// Links to random laces and to six that take a long search, with the counts that they open. This
// file is never generated again.
const links: Str = embed "links.txt"

// Where reasoning gets stuck, the counts depend on which rival comes first, and so on the order of
// the cells, which no claim gives.
test "links keep their counts, even those that were chosen by searching" {
  set_time_limit(120s)
  for line in links.lines() {
    (name, counts) = line.cut(' ')
    expect Challenge.named(name).map(challenge => counts_of(challenge.puzzle)) == counts
  }
}

// The page can't respond while a link's counts are chosen.
test "links to laces of one or two pieces, which need dozens of counts, open in good time" {
  set_time_limit(30s)
  for name in [
    "lace-2e56300", "lace-150dd80", "lace-090dd80", "lace-2371180", "lace-2d0dd80", "lace-1bbd180",
    "lace-472b180", "lace-5179780",
  ] {
    expect Challenge.named(name) is not none
  }
}

// Each run of these two has about a second for each of its links.
test "every lace of one piece opens in good time" {
  set_time_limit(30s)
  first = 27 * each(0..27)
  for tile in tiles[first..first + 27] {
    var design = [false; 27]
    for cell in 0..27 { design[cell] = is_echo(cell, tile) }
    expect Challenge.named(lace_code.encode(design))?.puzzle.solution == design
  }
}

test "random sparse laces open in good time, or are refused for a twin" {
  set_time_limit(30s)
  most_kept = each(2..6)
  var rng = random.new(most_kept)
  for _ in 0..27 {
    var design = [false; 27]
    for scale in Scale.all {
      kept = 1 + rng.below(most_kept)
      for position in rng.sample(positions, kept) { design[cell_at(scale, position)] = true }
    }

    opened = Challenge.named(lace_code.encode(design))
    expect (opened is none) == (puzzle.find_twin(design) is not none)
  }
}

test "however a link is spelled, it's saved under the studio's spelling" (
  design: Stencils,
  is_capital: [Bool; 7],
) {
  set_time_limit(120s)
  written = lace_code.encode(design)
  var spelled = "lace-"
  for at in 0..7 {
    digit = written[5 + at..6 + at]
    spelled.add(if is_capital[at] { digit.upper_ascii() } else { digit })
  }

  expect Challenge.named(spelled)?.name == puzzle_for(design).map(_ => written)
}

test "capitals are refused anywhere but in a link's digits and pins" {
  expect Challenge.named(each("LACE-30E435D", "Lace-30e435d", "Gentle-1", "GENTLE-1")) is none
}

test "a link with pins opens exactly those pins" {
  (pins, counts) = each(
    ("-A6-B9-C2-C4-C16-C19", "A6=8 B9=12 C2=2 C4=6 C16=4 C19=20"),
    ("-A6-A14-B9-C2-C4-C16-C19", "A6=8 A14=4 B9=12 C2=2 C4=6 C16=4 C19=20"),
    ("-A6-B9-C4-C16-C19", "A6=8 B9=12 C4=6 C16=4 C19=20"),
  )
  challenge = Challenge.named("lace-4eaa43f{pins}") else panic("it has one answer")
  expect challenge.name == "lace-4eaa43f{pins}" and counts_of(challenge.puzzle) == counts
  expect challenge.puzzle.solution == stencils_from("#.#.##.## ##.#####. #.######.")
  expect challenge.first_marks() == blank
}

test "pins that other stencils also fit are refused, and so is an empty stencil" {
  every_pin = strips.map(strip => "-{strip.name()}").join("")
  expect Challenge.named("lace-4eaa43f{every_pin}")?.puzzle.clues.size == 81
  expect Challenge.named("lace-59a435d{every_pin}") is none
  expect Challenge.named("lace-4eaa43f-A6-B9-C2-C4-C16") is none
  expect Challenge.named("lace-3c72b51-A3-A8-B2-B11-B14-B19-C2-C6-C19-C27") is none
}

// Only this lace of one piece misses all of these strips, but so does any with an empty stencil.
test "pins that are all 0 are refused" {
  stencils = stencils_from("#........ #........ #........")
  pins = strips.filter(strip => not strip.holds(tiles[0]))
  expect Challenge.linked(Link { stencils, pins }) is none
}
