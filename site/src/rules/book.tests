import ./deduction { clues_needed }
import ./efforts { frozen_fiendish, frozen_gentle, frozen_tricky }
import ./grid { tiles }
import ./samples { counts_of }
import ./stencils { remains }

test "entries are found by name, and follow on from chapter to chapter" {
  expect entries.size == 39
  expect Entry.named("tricky-12") == Entry { chapter: :graded(:tricky), number: 12 }
  expect Entry.named("tricky-13") is none
  expect Entry { chapter: :warmups, number: 3 }.next()
    == Entry { chapter: :graded(:gentle), number: 1 }
  expect Entry { chapter: :graded(:fiendish), number: 12 }.next() is none
}

test "only the warm-ups give stencils away" {
  expect entries[..4].map(entry => entry.given())
    == [[:middle, :small], [:large, :small], [:large, :middle], []]
}

test "each puzzle has true counts, and is as hard as its level says" {
  entry = entries[each(0..39)]
  puzzle = entry.puzzle()
  pieces = tiles.filter(tile => remains(puzzle.solution, tile))
  expect puzzle.clues.size <= 16
  for clue in puzzle.clues {
    expect clue.count == pieces.count(tile => clue.strip().holds(tile))
  }

  solved_by = [frozen_gentle, frozen_tricky, frozen_fiendish].map(
    effort => clues_needed(puzzle.solution, puzzle.clues, effort) is not none
  )
  expect solved_by
    == [entry.chapter is :warmups | :graded(:gentle), entry.chapter != :graded(:fiendish), true]
}

// Each puzzle's counts as players have seen them, which fix its stencils too. Saved marks belong to
// these very puzzles, so this file is never generated again. A new puzzle gets a new line.
const published: Str = embed "published.txt"

test "the book's puzzles stay the same" {
  expect entries.map(entry => "{entry.name()} {counts_of(entry.puzzle())}").join("\n")
    == published.trim()
}

test "the printed book is what the generator makes" {
  set_time_limit(120s)
  expect entries.map(entry => entry.generated_line()).join("\n") == printed.trim()
}
