import ./deduction { clues_needed }
import ./grid { tiles }
import ./stencils { remains }

test "entries are found by name, and follow on from level to level" {
  expect entries.size == 39
  expect Entry.named("tricky-12") == Entry { level: :tricky, number: 12 }
  expect Entry.named("tricky-13") is none
  expect Entry { level: :warmup, number: 3 }.next() == Entry { level: :gentle, number: 1 }
  expect Entry { level: :fiendish, number: 12 }.next() is none
}

test "only the warm-ups give stencils away" {
  expect entries[..4].map(entry => entry.given())
    == [[:middle, :small], [:large, :small], [:large, :middle], []]
}

test "each puzzle has true counts, and is as hard as its level says" {
  entry = entries[each(0..39)]
  puzzle = entry.puzzle()
  pieces = tiles.filter(tile => remains(puzzle.solution, tile))
  expect puzzle.clues.size <= 16
  for clue in puzzle.clues {
    expect clue.count == pieces.count(tile => clue.strip().holds(tile))
  }

  solved_by = [generator.gentle, generator.tricky, generator.fiendish].map(
    effort => clues_needed(puzzle.solution, puzzle.clues, effort) is not none
  )
  expect solved_by == [entry.level is :warmup | :gentle, entry.level != :fiendish, true]
}

// Saved marks belong to these very puzzles, so a change to the generator mustn't change them.
test "the book's puzzles stay the same" {
  (name, counts) = each(
    ("warmup-1", "A1=1 A2=3 B1=1 B2=2 B15=20 B27=46 C2=2 C7=3 C19=18"),
    ("gentle-1", "A3=3 A8=15 A10=2 B2=2 B11=4 B14=8 B19=10 C2=3 C6=4 C19=3 C27=21"),
    ("tricky-12", "A4=0 A14=12 A16=8 A25=20 B2=2 B8=10 B10=16 B15=0 B17=22 C12=11"),
    ("fiendish-11", "A9=0 A27=26 B26=7 C1=0 C4=2 C5=2 C6=8 C27=26"),
  )
  entry = Entry.named(name) else panic("it's in the book")
  expect entry.puzzle().clues.map(clue => "{clue.name()}={clue.count}").join(" ") == counts
}

test "the printed book is what the generator makes" {
  set_time_limit(120s)
  expect entries.map(entry => entry.generated_line()).join("\n") == printed.trim()
}
