// The draft's link and level, or why it has none.
import icons { Icon }
import ../level_badge { LevelBadge }
import ../sharing
import ./draft
import ./judging { judging }

pub view OfferCard(judge: judging) {
  fn copy_link() {
    offered = judge.offer else return
    sharing.copy_link(offered.link.text(), "Choose “Play it”, and copy the address.")
  }

  <section class="panel">
    if draft.twin is none {
      <h3>"Set it as a puzzle"</h3>
      <p>"Whoever opens the link sees only some counts, which no other stencils fit."</p>
      <div class="row">
        // A link with no warning says that hints solve it, so it waits for the verdict.
        <button class="primary" disabled={judge.offer is none} on.click={copy_link()}>
          <Icon name={icons.link}/>"Copy the link"
        </button>
        if judge.offer is some(offer) {
          <a class="button" href="?play={offer.link.text()}">"Play it"</a>
          <LevelBadge level={offer.level}/>
        } else {
          <button disabled>"Play it"</button>
          if not judge.is_done { <span class="muted">"Checking…"</span> }
        }
      </div>
      <p class="warning" role="status">
        if judge.offer?.level == :trial_and_error {
          "This puzzle has one answer, but takes trial and error."
        } else if judge.is_done and judge.offer is none {
          "Other stencils fit your pins too, so there’s no link. Put on more pins."
        }
      </p>
    } else {
      <h3>"This lace has a twin"</h3>
      <p>
        "Flip all the outlined cells, and none of the 81 strips would change its count. "
        "So it can’t be a puzzle until you change something."
      </p>
    }
  </section>
}
