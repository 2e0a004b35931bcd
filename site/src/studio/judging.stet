// What the draft comes to as a puzzle. That can take most of a second to work out, so it's known a
// moment after each change.
import ../background { in_background }
import ../rules/design { Design }
import ../rules/grid { Strip }
import ../rules/offer { Offer, offer_for }
import ./draft

// It names its design, pins and all, so that it's never shown for another.
data Verdict { design: Design, offer: Offer? }

fn verdict_on(design: Design) -> Verdict { Verdict { design, offer: offer_for(design) } }

pub helper judging() {
  var latest: Verdict? = none

  pub live is_done = @latest?.design == draft.design

  // It's none until judging is done, and then if other stencils fit the pins too.
  pub live offer: Offer? = if @is_done { @latest?.offer } else { none }

  // The page's own pins come with the offer, so this is none until then.
  pub live pins: List<Strip>? = if draft.own_pins is not none {
    draft.own_pins
  } else if draft.twin is not none {
    some([])
  } else {
    @offer?.pins
  }

  task judge_design {
    run while draft.twin is none
    restart on draft.design

    shown = draft.design
    @latest = await in_background(() => verdict_on(shown))
  }
}
