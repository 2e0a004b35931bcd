// The list of puzzles, which fills up with lace as they're solved.
import ./drawing/keepsake { Keepsake }
import ./progress
import ./rules/book { Entry, Level, entries }

pub view PatternBook() {
  live found = entries.count(entry => progress.record_of(entry.name()).found is not none)

  <main class="book">
    <hgroup>
      <h2>"Pattern book"</h2>
      <p>"{@found} of {entries.size} laces found"</p>
    </hgroup>
    for level in Level.all {
      <section>
        <hgroup><h3>{level.label}</h3><p>{level.blurb}</p></hgroup>
        <ul>
          for entry in entries.filter(it => it.level == level) key entry.name() {
            <li><Swatch entry={entry}/></li>
          }
        </ul>
      </section>
    }
  </main>
}

view Swatch(entry: Entry) {
  live record = progress.record_of(entry.name())
  live state = if @record.found is not none {
    "found"
  } else if @record.marks is not none {
    "begun"
  } else {
    "new"
  }

  <a href="?play={entry.name()}" aria-label="{entry.title()}, {@state}" data-state={@state}>
    if @record.found is some(stencils) {
      <Keepsake stencils={stencils}/>
    } else {
      <svg class="uncut" viewBox="-31 -1 62 54" aria-hidden="true">
        <polygon points="0,0 30,52 -30,52"/>
        <text y="40">"{entry.number}"</text>
      </svg>
    }
    <small>
      if @record.marks is not none { "{entry.number} · {@state}" }
    </small>
  </a>
}
