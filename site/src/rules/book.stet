// The pattern book: a fixed run of puzzles, from easy to hard, that's the same for everyone.
import ./deduction { Effort }
import ./generator { generate, puzzle_for }
import ./grid { strips }
import ./marks { Marks }
import ./puzzle { Puzzle }
import ./stencils { Scale, Stencils, cells, scale_of, stencils_from }

pub table Level | label: Str | size: Int | blurb: Str {
  warmup        | "Warm-up"  | 3         | "Two stencils are given. Find the third."
  gentle        | "Gentle"   | 12        | "There’s always a strip that hangs on just a few cells."
  tricky        | "Tricky"   | 12        | "Fewer footholds. Ask which numbers can multiply to a count."
  fiendish      | "Fiendish" | 12        | "Somewhere you’ll have to weigh two strips together."
}

pub data Entry { level: Level, number: Int }

pub const entries: List<Entry> =
  Level.all.flat_map(level => List.filled_by(level.size, at => Entry { level, number: at + 1 }))

pub fn Entry.named(name: Str) -> Entry? { entries.first_where(entry => entry.name() == name) }

// This is how an entry is known in links and in saved progress.
pub fn Entry.name(self) -> Text { "{@level.name}-{@number}" }

pub fn Entry.title(self) -> Text { "{@level.label} {@number}" }

pub fn Entry.next(self) -> Entry? {
  at = try entries.find(self)
  entries.get(at + 1)
}

// Generating a hard puzzle could keep a phone busy for seconds, so the book is written out. Each
// line has an entry's name, its stencils and its strips, as `Entry.generated_line` gives them.
const printed: Str = embed "book.txt"

fn Entry.words(self) -> List<Str> {
  line = printed.lines().first_where(it => it.starts_with("{@name()} ")) else panic("it's printed")
  line.words().list()
}

pub fn Entry.solution(self) -> Stencils { stencils_from(@words()[1]) }

pub fn Entry.puzzle(self) -> Puzzle {
  words = @words()
  pinned = strips.filter(strip => words.has(strip.name()))
  Puzzle.of(@solution(), pinned) else panic("the book has only sound puzzles")
}

pub fn Entry.generated_line(self) -> Text {
  puzzle = @generated()
  picture = puzzle.solution.map(is_kept => if is_kept { "#" } else { "." }).join("")
  "{@name()} {picture} {puzzle.clues.map(clue => clue.name()).join(" ")}"
}

fn Entry.generated(self) -> Puzzle {
  seed = 1000 * Int(@level) + @number
  match @level {
    :warmup => puzzle_for(warmups[@number - 1]) else panic("no warm-up has a twin")
    :gentle => generate(seed, generator.gentle)
    :tricky => generate(seed, generator.tricky, beyond: generator.gentle)
    :fiendish => generate(seed, generator.fiendish, beyond: any_one_strip)
  }
}

// These are the first laces that a player sees, so they were chosen for their looks.
const warmups = [
  stencils_from("#####.#.# ##.##.#.# ######.##"),
  stencils_from("##.##.#.# ######.## .###.###."),
  stencils_from("######### ##.##.#.# #.#.#####"),
]

const any_one_strip = Effort { open_cells: 27 }

// A warm-up leaves only one stencil to find, and each leaves a different one.
pub fn Entry.given(self) -> List<Scale> {
  Scale.all.filter(scale => @level == :warmup and Int(scale) != @number - 1)
}

// Saved marks include the given stencils, which aren't the player's own.
pub fn Entry.has_own_mark(self, marks: Marks) -> Bool {
  given = @given()
  cells.any(cell => marks[cell] != :open and not given.has(scale_of(cell)))
}
