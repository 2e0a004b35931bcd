import ./hints { takes_trial_and_error }
import ./level { fair_levels }
import ./samples { pascal, uneven }

test "twenty deals of a level have that level, differ, and take few tries" {
  set_time_limit(120s)
  level = fair_levels[each(0..3)]
  var saved = List<Text>()
  var seed: u64 = 0
  while saved.size < 20 {
    seed += 1
    expect seed < 1000
    link = try_to_deal(level, seed) else continue
    expect is_fresh(link.stencils, saved)
    saved.push(link.text())

    puzzle = (Challenge.named(link.text()) else panic("it opens")).puzzle
    expect strips_of(puzzle.clues) == link.pins and 1 <= link.pins.size <= 16
    expect level_of(puzzle) == level and not takes_trial_and_error(puzzle)
    for first in [0, 9, 18] {
      expect puzzle.solution[first..first + 9].count(is_kept => not is_kept) is 2 | 3
    }
  }
}

test "a lace isn't fresh if it's in the book, or has progress under any link" {
  for entry in entries { expect not is_fresh(entry.solution(), []) }

  expect is_fresh(uneven, ["gentle-1", "nonsense", Link { stencils: pascal }.text()])
  for name in ["lace-3bb20c5", "lace-3BB20C5", "lace-3bb20c5-A1-B2"] {
    expect not is_fresh(uneven, ["gentle-1", name])
  }
}

expect Level.all.map(level => another_after(level)) == [:gentle, :tricky, :fiendish, :fiendish]
