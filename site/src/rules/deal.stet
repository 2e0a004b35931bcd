// Dealing a fresh puzzle. The generator proposes one, and it's judged as its link will open it.
import random
import ./book { entries }
import ./challenge { Challenge }
import ./clue { strips_of }
import ./efforts { deal_recipe }
import ./generator { attempt }
import ./grid { positions }
import ./level { FairLevel, Level, level_of }
import ./link { Link }
import ./stencils { Scale, Stencils, cell_at }

// What's offered after a puzzle of this level.
pub table another_after(level: Level) -> FairLevel {
  :gentle                       => :gentle
  :tricky                       => :tricky
  :fiendish or :trial_and_error => :fiendish
}

fn cut_from(stencils: Stencils, scale: Scale) -> Int {
  positions.count(position => not stencils[cell_at(scale, position)])
}

// One try, which takes a moment and often comes to nothing.
pub fn try_to_deal(level: FairLevel, seed: u64) -> Link? {
  claim if result is some(link) {
    Challenge.named(link.text()) is some(dealt)
      and level_of(dealt.puzzle) == level
      and dealt.puzzle.solution == link.stencils
      and dealt.puzzle.clues.size <= 16
      and dealt.given.is_empty()
      and every scale: Scale { 2 <= cut_from(link.stencils, scale) <= 3 }
  }

  var rng = random.new(seed)
  proposed = try attempt(edit rng, deal_recipe(level))
  link = Link { stencils: proposed.solution, pins: strips_of(proposed.clues) }
  dealt = try Challenge.named(link.text())
  is_right = dealt.puzzle.solution == link.stencils
    and dealt.puzzle.clues.size <= 16
    and dealt.given.is_empty()
    and Scale.all.all(scale => 2 <= cut_from(link.stencils, scale) <= 3)
    and level_of(dealt.puzzle) == level
  if is_right { link } else { none }
}

// `saved` has the names of the puzzles that have progress.
pub fn is_fresh(lace: Stencils, saved: [Text]) -> Bool {
  // Nobody is dealt a lace that they've worked on, by whatever link.
  claim if result {
    every name in saved { Challenge.named(name)?.puzzle.solution != lace }
  }

  claim if result {
    every entry in entries {
      if entry.puzzle() returns printed { printed.solution != lace }
    }
  }

  entries.all(entry => entry.solution() != lace)
    and saved.all(name => Link.read(name)?.stencils != lace)
}
