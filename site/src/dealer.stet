// Buttons that deal a fresh puzzle, and open it at its own link.
import icons { Icon }
import router
import ./background { in_background }
import ./progress
import ./rules/deal { is_fresh, try_to_deal }
import ./rules/level { FairLevel }

// Each button reads like "Deal a new Tricky puzzle", where the article is "a new". A deal belongs
// to this view, so it's dropped when the view goes.
pub view Dealer(levels: [FairLevel], article: Str, is_primary: Bool = false) {
  var wanted: FairLevel? = none

  task deal_until_fresh {
    run while @wanted is not none
    restart on @wanted

    level = @wanted else return
    loop {
      seed = Random.bytes(8).load_le64(0)
      tried = await in_background(() => try_to_deal(level, seed))

      // Progress is read afresh, since another tab may have saved some meanwhile.
      if tried is some(link) and is_fresh(link.stencils, progress.records.keys()) {
        @wanted = none
        router.push("?play={link.text()}")
        return
      }
    }
  }

  // The view can outlast a move, as when the browser keeps a page for Back to return to.
  task drop_on_leaving {
    run while @wanted is not none

    await Window.wait_for(["popstate", "beforeunload", "pagehide"])
    @wanted = none
  }

  <div class="dealer">
    <div class="row">
      for level in levels {
        <button class.primary={is_primary} on.click={@wanted = level}>
          <Icon name={icons.dices}/>"Deal {article} {level.label} puzzle"
        </button>
      }
    </div>
    <div class="row waiting" class.idle={@wanted is none} tabindex="-1">
      <p role="status">
        if @wanted is some(level) { "Dealing a {level.label} puzzle…" }
      </p>
      if @wanted is not none {
        <button class="small" on.click={@wanted = none}>"Cancel"</button>
      }
    </div>
  </div>
}
