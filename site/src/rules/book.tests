import ./deduction { clues_needed }
import ./grid { tiles }
import ./stencils { remains }

test "entries are found by name, and follow on from level to level" {
  expect entries.size == 39
  expect Entry.named("tricky-12") == Entry { level: :tricky, number: 12 }
  expect Entry.named("tricky-13") is none
  expect Entry { level: :warmup, number: 3 }.next() == Entry { level: :gentle, number: 1 }
  expect Entry { level: :fiendish, number: 12 }.next() is none
}

test "only the warm-ups give stencils away" {
  expect entries[..4].map(entry => entry.given())
    == [[:middle, :small], [:large, :small], [:large, :middle], []]
}

test "each puzzle has true counts, and is as hard as its level says" {
  entry = entries[each(0..39)]
  puzzle = entry.puzzle()
  pieces = tiles.filter(tile => remains(puzzle.solution, tile))
  expect puzzle.clues.size <= 16
  for clue in puzzle.clues {
    expect clue.count == pieces.count(tile => clue.strip().holds(tile))
  }

  solved_by = [generator.gentle, generator.tricky, generator.fiendish].map(
    effort => clues_needed(puzzle.solution, puzzle.clues, effort) is not none
  )
  expect solved_by == [entry.level is :warmup | :gentle, entry.level != :fiendish, true]
}

// Saved marks belong to these very puzzles, so a change to the generator mustn't change them.
test "the book's puzzles stay the same" {
  (name, counts) = each(
    ("warmup-1", "A2=2 A3=3 A4=3 A7=3 A14=18 A18=12 A22=15 B10=12 B14=4 B22=20 C1=1 C2=3"),
    ("gentle-1", "A1=1 A8=8 A14=4 B1=1 B2=0 B16=2 C1=1 C6=3 C14=6"),
    ("tricky-12", "A8=0 A14=8 A25=5 B17=9 B23=24 C2=3 C9=7 C26=3"),
    ("fiendish-11", "A1=1 A17=1 A19=23 B8=12 C6=3 C10=9"),
  )
  entry = Entry.named(name) else panic("it's in the book")
  expect entry.puzzle().clues.map(clue => "{clue.name()}={clue.count}").join(" ") == counts
}
