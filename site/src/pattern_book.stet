// The list of puzzles, which fills up with lace as they're solved.
import ./background { in_background }
import ./beyond { Listing, listings_of }
import ./dealer { Dealer }
import ./drawing/keepsake { Keepsake }
import ./drawing/shapes { stencil_view_box }
import ./level_badge { LevelBadge }
import ./progress
import ./rules/book { Entry, chapters, entries }
import ./rules/challenge { Challenge }
import ./rules/level { Level, fair_levels, level_of }
import ./stage { Stage, stage_of }

fn stage_in_book(entry: Entry) -> Stage {
  stage_of(progress.record_of(entry.name()), entry.solution(), given: entry.given())
}

pub view PatternBook() {
  live found = entries.count(entry => stage_in_book(entry) is :found(_))

  <main class="book">
    <hgroup>
      <h2>"Pattern book"</h2>
      <p>"{@found} of {entries.size} laces found"</p>
    </hgroup>
    <Dealer levels={fair_levels} article="a new"/>
    for chapter in chapters key chapter {
      <section>
        <hgroup><h3>{chapter.label()}</h3><p>{chapter.blurb()}</p></hgroup>
        <ul>
          for entry in chapter.entries() key entry.name() {
            <li><Swatch entry={entry}/></li>
          }
        </ul>
      </section>
    }
    <Beyond/>
  </main>
}

view Swatch(entry: Entry) {
  live stage = stage_in_book(entry)
  live word = @stage.word()

  <a href="?play={entry.name()}" aria-label="{entry.title()}, {@word}" data-state={@word}>
    <Picture stage={@stage} sign="{entry.number}"/>
    <small>
      if @stage != :new { "{entry.number} · {@word}" }
    </small>
  </a>
}

// The lace if it's been found, and otherwise an uncut triangle with a sign on it.
view Picture(stage: Stage, sign: Str) {
  if stage is :found(lace) {
    <Keepsake stencils={lace}/>
  } else {
    <svg class="uncut" viewBox={stencil_view_box} aria-hidden="true">
      <polygon points="0,0 30,52 -30,52"/>
      <text y="40">{sign}</text>
    </svg>
  }
}

// It's none if the name opens no puzzle.
fn level_of_name(name: Str) -> Level? { level_of((try Challenge.named(name)).puzzle) }

// The names that have been judged since the page was loaded.
var levels = Map<Text, Level?>()

view Beyond() {
  live listings = listings_of(progress.records, progress.recent)
  live waiting = @listings.first_where(listing => not @levels.has(listing.name))
  live has_any = @listings.any(listing => @levels.get(listing.name) is some(some(_)))

  // One at a time, so that a deal doesn't have to wait for a worker.
  task judge_names {
    run while @waiting is not none

    while @waiting is some(listing) {
      name = copy listing.name
      level = await in_background(() => level_of_name(name))
      @levels[name] = level
    }
  }

  <section class="beyond" aria-busy={@waiting is not none}>
    <hgroup><h3>"Beyond the book"</h3><p>"Dealt and handmade puzzles."</p></hgroup>
    <div>
      <ul>
        for listing in @listings key listing.name {
          if @levels.get(listing.name) is some(some(level)) {
            <li><LooseSwatch listing={listing} level={level}/></li>
          }
        }
      </ul>
      if @waiting is not none {
        <p class="muted">"Looking through your puzzles…"</p>
      } else if not @has_any {
        <p class="muted">
          "Any dealt or handmade puzzle that you begin or solve will be kept here."
        </p>
      }
    </div>
  </section>
}

view LooseSwatch(listing: Listing, level: Level) {
  live word = listing.stage.word()

  // The start of its link tells one begun puzzle from another.
  live code = listing.name.first_bytes(12)

  <a href="?play={listing.name}" aria-label="{@code}, {level.label}, {@word}" data-state={@word}>
    <Picture stage={listing.stage} sign="?"/>
    <LevelBadge level={level}/>
    <small>{@code} <br/> {@word}</small>
  </a>
}
