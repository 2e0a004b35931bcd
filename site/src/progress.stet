// What the player has done, which the browser keeps and every tab shares.
import json { Json }
import storage
import ./rules/marks { Marks }
import ./rules/puzzle { Puzzle }
import ./rules/stencils { Stencils }

pub data Record {
  marks: Marks? = none,
  hints: Int = 0,
  // The marks as they were at the last hint that was counted.
  hinted_marks: Marks? = none,
  // The names of the strips whose counts have been split.
  splits: List<Text> = [],
  // A lace stays in the book once it's been found, even if its puzzle is started over.
  found: Stencils? = none,
}

pub Record is Json

// A save may have been written by hand. Its count of hints is brought into range as it's used,
// since refusing it would lose the rest of the save too.
const most_hints = 1_000_000

// A split counts as a hint too.
pub fn Record.hints_taken(self, puzzle: Puzzle) -> Int {
  claim never panics
  claim 0 <= result <= max(@hints, 0) + puzzle.clues.size

  @hints.clamp(0, most_hints) + puzzle.clues.count(clue => @splits.has(clue.name()))
}

// The same marks get the same hint, so asking again isn't counted.
pub fn Record.count_hint(edit self, marks: Marks) {
  spec is_repeat = old @hinted_marks == marks
  claim never panics
  claim if is_repeat { @hints == old @hints } else { @hints > 0 }
  claim if not is_repeat and 0 <= old @hints <= most_hints { @hints == old @hints + 1 }
  claim self == Record { ..old self, hints: @hints, hinted_marks: marks }

  if @hinted_marks == marks { return }
  @hinted_marks = marks
  @hints = @hints.clamp(0, most_hints) + 1
}

data Progress {
  records: Map<Text, Record> = Map(),
  latest: Text = "warmup-1",
  // Names, in the order that their marks last changed. An older save doesn't have this.
  recent: List<Text> = [],
}

Progress is Json

live saved = storage.slot("progress", Progress {})

pub live latest = @saved.value.latest
pub live records = @saved.value.records
pub live recent = @saved.value.recent

pub fn record_of(name: Str) -> Record { @saved.value.records.get(name) else Record {} }

pub fn change(name: Str, make_change: pure fn(edit Record)) {
  @saved.change(it => {
    edit record = it.records.get_or_insert(name, Record {})
    earlier = copy record.marks
    make_change(edit record)
    if record.marks != earlier {
      it.recent.retain(other => other != name)
      it.recent.push(name)
    }

    it.latest = name
  })
}
