// Makes puzzles. Nothing here has to be trusted, since `Puzzle.of` checks whatever it proposes.
import random { Rng }
import ./clue { Clue, fits }
import ./deduction { Effort, clues_needed, contrary }
import ./efforts { Recipe, frozen_fiendish, frozen_gentle }
import ./grid { Position, Strip, positions, strips }
import ./marks { agrees, blank, mark_for }
import ./puzzle { Puzzle, clues_on, count_alike, makes_a_puzzle }
import ./search { first_fit }
import ./stencils { Scale, Stencils, cell_at }

const mirror_images: [Position; 9] = [0, 3, 2, 1, 8, 7, 6, 5, 4]

// A few holes make the best lace, and some symmetry helps, though the player can't count on it.
fn random_holes(edit rng: Rng) -> List<Position> {
  is_symmetric = rng.below(2) == 0
  loop {
    count = 2 + rng.below(2)
    holes = rng.sample(positions, count)
    if not is_symmetric or holes.all(hole => holes.has(mirror_images[hole])) { return holes }
  }
}

pub fn random_stencils(edit rng: Rng) -> Stencils {
  var stencils = [true; 27]
  for scale in Scale.all {
    for hole in random_holes(edit rng) { stencils[cell_at(scale, hole)] = false }
  }

  stencils
}

// Makes a puzzle to a recipe. If that names an effort that's too little, no clue is spare.
pub fn generate(seed: Int, recipe: Recipe) -> Puzzle {
  var rng = random.new(seed)
  loop {
    if attempt(edit rng, recipe) is some(puzzle) { return puzzle }
  }
}

// One try at that, with one random lace.
pub fn attempt(edit rng: Rng, recipe: Recipe) -> Puzzle? {
  solution = random_stencils(edit rng)
  var clues = try clues_needed(solution, shuffled_clues(solution, edit rng), recipe.enough)
  if recipe.too_little is some(lesser) {
    clues = without_spares(solution, clues, recipe.enough)
    if clues_needed(solution, clues, lesser) is not none { return none }
  }

  Puzzle.of(solution, in_order(clues))
}

// Chooses counts for stencils that someone designed. It's none if one of the stencils is empty, or
// if they have a twin, which has the same count on all 81 strips.
pub fn puzzle_for(solution: Stencils) -> Puzzle? {
  claim (result is not none) == makes_a_puzzle(solution, strips)
  claim if result is some(puzzle) { puzzle.solution == solution }
  claim terminates

  var rng = random.new(0)
  all = shuffled_clues(solution, edit rng)
  var clues = clues_needed(solution, all, frozen_gentle)
    else clues_needed(solution, all, frozen_fiendish)
    else []

  // Take the cells in turn, adding counts until no rival differs there. Another count can't
  // unsettle a cell, so none has to be searched again.
  var settled = blank
  for cell in 0..27 {
    invariant every clue in clues { all.has(clue) }

    invariant every other: Stencils {
      if fits(other, clues) { agrees(settled, other) }
    }

    while first_fit(contrary(settled, cell, solution), clues) is some(rival) {
      decreases unused(all, clues)

      telling = try all.first_where(clue => clue.crossing.count(rival) != clue.count)
      proof fewer_unused(all, clues, telling)
      clues.push(telling)
    }

    settled[cell] = mark_for(solution[cell])
  }

  chosen = in_order(clues)
  prove every other: Stencils {
    if count_alike(other, solution, chosen) { fits(other, clues) }
  }

  Puzzle.of(solution, chosen)
}

// A rival fits the counts so far, so the one that rules it out is new, and they run out in the end.
spec fn unused(all: [Clue], used: [Clue]) -> Int { all.count(clue => not used.has(clue)) }

proof fn fewer_unused(all: [Clue], used: [Clue], next: Clue) {
  require not used.has(next)
  claim unused(all, used + [next]) <= unused(all, used) - Int(all.has(next))

  if all.size > 0 { fewer_unused(all[1..], used, next) }
}

fn shuffled_clues(solution: Stencils, edit rng: Rng) -> List<Clue> {
  claim every other: Stencils { fits(other, result) == count_alike(other, solution, strips) }
  claim every clue in result { strips.has(clue.strip()) }

  var clues = clues_on(solution, strips)
  rng.shuffle(edit clues)
  clues
}

fn without_spares(solution: Stencils, clues: [Clue], effort: Effort) -> List<Clue> {
  var needed: List<Clue> = copy clues
  for spare in clues {
    rest = needed.filter(clue => clue.strip() != spare.strip())
    if clues_needed(solution, rest, effort) is not none { needed = rest }
  }

  needed
}

fn in_order(clues: [Clue]) -> List<Strip> {
  claim every strip: Strip {
    result.has(strip) == (strips.has(strip) and any clue in clues { clue.strip() == strip })
  }

  strips.filter(strip => clues.any(clue => clue.strip() == strip))
}
