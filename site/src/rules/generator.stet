// Makes puzzles. Nothing here has to be trusted, since `Puzzle.of` checks whatever it proposes.
import random { Rng }
import ./deduction { Effort, clues_needed }
import ./grid { Strip, positions, strips }
import ./puzzle { Puzzle }
import ./search { Clue }
import ./stencils { Scale, Stencils, cell_at }

pub const gentle = Effort { open_cells: 5 }
pub const tricky = Effort { open_cells: 8 }
pub const fiendish = Effort { open_cells: 9, may_pair: true }

// Stencils that keep about two thirds of their cells make the best lace.
const kept_counts = [5, 6, 6, 6, 7, 7, 7]

pub fn random_stencils(edit rng: Rng) -> Stencils {
  var stencils = [false; 27]
  for scale in Scale.all {
    kept = kept_counts[rng.below(kept_counts.size)]
    for position in rng.sample(positions, kept) { stencils[cell_at(scale, position)] = true }
  }

  stencils
}

// Makes a puzzle that `effort` solves. With `beyond`, it has no spare clue, and that lesser effort
// isn't enough for it.
pub fn generate(seed: Int, effort: Effort, beyond: Effort? = none) -> Puzzle {
  var rng = random.new(seed)
  loop {
    solution = random_stencils(edit rng)
    var clues = clues_needed(solution, shuffled_clues(solution, edit rng), effort) else continue
    if beyond is some(lesser) {
      clues = without_spares(solution, clues, effort)
      if clues_needed(solution, clues, lesser) is not none { continue }
    }

    if Puzzle.of(solution, in_order(clues)) is some(puzzle) { return puzzle }
  }
}

fn shuffled_clues(solution: Stencils, edit rng: Rng) -> List<Clue> {
  var clues = strips.map(strip => Clue(solution, strip))
  rng.shuffle(edit clues)
  clues
}

fn without_spares(solution: Stencils, clues: [Clue], effort: Effort) -> List<Clue> {
  var needed: List<Clue> = copy clues
  for spare in clues {
    rest = needed.filter(clue => clue.strip() != spare.strip())
    if clues_needed(solution, rest, effort) is not none { needed = rest }
  }

  needed
}

fn in_order(clues: [Clue]) -> List<Strip> {
  strips.filter(strip => clues.any(clue => clue.strip() == strip))
}
