// What's shown when a puzzle has been solved.
import icons { Icon }
import ../dealer { Dealer }
import ../rules/challenge { Challenge }
import ../rules/deal { another_after }
import ../rules/level { Level }
import ../rules/stencils { piece_product }

// With a level, it offers another puzzle like this one.
pub view SolvedCard(challenge: Challenge, level: Level?, hints: Int) {
  live help = if hints == 0 { "without a hint" } else { "with {hints.with_noun("hint", "hints")}" }

  task come_into_view {
    await next_draw()
    Window.scroll_into_view("result")
  }

  <section id="result" class="panel solved" aria-label="Result">
    <h3 role="status">"Solved"</h3>
    <p>
      "The lace has {piece_product(challenge.puzzle.solution)}, and no other stencils fit these counts. " "You found it {@help}."
    </p>
    if level is some(known) {
      <Dealer levels={[another_after(known)]} article="another" is_primary/>
    }
    <div class="row">
      if challenge.next is some(next) {
        <a class="button primary" href="?play={next.name()}">
          "On to {next.title()}" <Icon name={icons.arrow_right}/>
        </a>
      }
      <a class="button" href="?show=book">"Open the pattern book"</a>
    </div>
  </section>
}
