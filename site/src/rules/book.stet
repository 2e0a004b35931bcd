// The pattern book: a fixed run of puzzles, from easy to hard, that's the same for everyone.
import ./efforts { book_recipe }
import ./generator { generate, puzzle_for }
import ./grid { strips }
import ./level { FairLevel, fair_levels }
import ./puzzle { Puzzle }
import ./stencils { Scale, Stencils, stencils_from }

// The book opens with warm-ups, and then has a chapter for each level that takes no guessing.
pub type Chapter = warmups | graded(FairLevel)

pub const chapters: List<Chapter> =
  [Chapter.warmups] + fair_levels.map(level => Chapter.graded(level))

// It begins the names of the chapter's entries, so it can't be changed.
fn Chapter.prefix(self) -> Text {
  if self is :graded(level) { level.name } else { "warmup" }
}

pub fn Chapter.label(self) -> Text {
  if self is :graded(level) { level.label } else { "Warm-up" }
}

pub fn Chapter.blurb(self) -> Text {
  match self {
    :warmups => "Two stencils are given. Find the third."
    :graded(:gentle) => "There’s always a strip that hangs on just a few cells."
    :graded(:tricky) => "Fewer footholds. Ask which numbers can multiply to a count."
    :graded(:fiendish) => "Somewhere you’ll have to weigh two strips together."
    :graded(:trial_and_error) => panic("it isn't a FairLevel")
  }
}

pub fn Chapter.entries(self) -> List<Entry> {
  size = if self == :warmups { warmup_laces.size } else { 12 }
  List.filled_by(size, at => Entry { chapter: self, number: at + 1 })
}

pub data Entry { chapter: Chapter, number: Int }

pub const entries: List<Entry> = chapters.flat_map(chapter => chapter.entries())

pub fn Entry.named(name: Str) -> Entry? { entries.first_where(entry => entry.name() == name) }

// This is how an entry is known in links and in saved progress.
pub fn Entry.name(self) -> Text { "{@chapter.prefix()}-{@number}" }

pub fn Entry.title(self) -> Text { "{@chapter.label()} {@number}" }

pub fn Entry.next(self) -> Entry? {
  at = try entries.find(self)
  entries.get(at + 1)
}

// Generating a hard puzzle could keep a phone busy for seconds, so the book is written out. Each
// line has an entry's name, its stencils and its strips, as `Entry.generated_line` gives them.
const printed: Str = embed "book.txt"

fn Entry.words(self) -> List<Str> {
  line = printed.lines().first_where(it => it.starts_with("{@name()} ")) else panic("it's printed")
  line.words().list()
}

pub fn Entry.solution(self) -> Stencils { stencils_from(@words()[1]) }

pub fn Entry.puzzle(self) -> Puzzle {
  words = @words()
  pinned = strips.filter(strip => words.has(strip.name()))
  Puzzle.of(@solution(), pinned) else panic("the book has only sound puzzles")
}

pub fn Entry.generated_line(self) -> Text {
  puzzle = @generated()
  picture = puzzle.solution.map(is_kept => if is_kept { "#" } else { "." }).join("")
  "{@name()} {picture} {puzzle.clues.map(clue => clue.name()).join(" ")}"
}

fn Entry.generated(self) -> Puzzle {
  match @chapter {
    :warmups => puzzle_for(warmup_laces[@number - 1]) else panic("no warm-up has a twin")
    :graded(level) => generate(1000 * (Int(level) + 1) + @number, book_recipe(level))
  }
}

// These are the first laces that a player sees, so they were chosen for their looks.
const warmup_laces = [
  stencils_from("#####.#.# ##.##.#.# ######.##"),
  stencils_from("##.##.#.# ######.## .###.###."),
  stencils_from("######### ##.##.#.# #.#.#####"),
]

// A warm-up leaves only one stencil to find, and each leaves a different one.
pub fn Entry.given(self) -> List<Scale> {
  Scale.all.filter(scale => @chapter == :warmups and Int(scale) != @number - 1)
}
