// The list of puzzles, which fills up with lace as they're solved.
import ./dealer { Dealer }
import ./drawing/keepsake { Keepsake }
import ./progress
import ./rules/book { Entry, Level, entries }
import ./rules/deal { Order }

// A save may have been written by hand, so its lace only counts if it's the puzzle's own.
fn is_found(entry: Entry) -> Bool {
  progress.record_of(entry.name()).found is some(lace) and lace == entry.solution()
}

pub view PatternBook() {
  live found = entries.count(entry => is_found(entry))

  <main class="book">
    <hgroup>
      <h2>"Pattern book"</h2>
      <p>"{@found} of {entries.size} laces found"</p>
    </hgroup>
    <Dealer orders={Order.all} article="a new"/>
    for level in Level.all {
      <section>
        <hgroup><h3>{level.label}</h3><p>{level.blurb}</p></hgroup>
        <ul>
          for entry in entries.filter(it => it.level == level) key entry.name() {
            <li><Swatch entry={entry}/></li>
          }
        </ul>
      </section>
    }
  </main>
}

view Swatch(entry: Entry) {
  live record = progress.record_of(entry.name())
  live has_lace = is_found(entry)
  live is_marked = @record.marks is some(marks) and entry.has_own_mark(marks)
  live state = if @has_lace { "found" } else if @is_marked { "begun" } else { "new" }

  <a href="?play={entry.name()}" aria-label="{entry.title()}, {@state}" data-state={@state}>
    if @has_lace {
      <Keepsake stencils={entry.solution()}/>
    } else {
      <svg class="uncut" viewBox="-31 -1 62 54" aria-hidden="true">
        <polygon points="0,0 30,52 -30,52"/>
        <text y="40">"{entry.number}"</text>
      </svg>
    }
    <small>
      if @has_lace or @is_marked { "{entry.number} · {@state}" }
    </small>
  </a>
}
