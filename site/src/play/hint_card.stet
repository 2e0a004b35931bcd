// A hint, which is given in stages: where to look, then why, and then the mark itself.
import icons { Icon }
import ../rules/hints { Hint }
import ./sitting { sitting }

pub view HintCard(hint: Hint, sitting: sitting) {
  // On a phone, the card appears below the foot of the screen.
  task come_into_view {
    restart on sitting.is_explained

    await next_draw()
    Window.scroll_into_view("advice")
  }

  <section id="advice" class="panel hint" aria-label="Advice">
    <p role="status">
      {if sitting.is_explained { hint.explanation() } else { hint.nudge() }}
    </p>
    <div class="row">
      // A double click would skip past the explanation, so its second click is ignored.
      <button class="small more" on.click={if event.click_count < 2 { sitting.ask_for_hint() }}>
        if sitting.is_explained { "Mark it" } else { "Show me" }
      </button>
      <button class="ghost icon small" aria-label="Close the hint" on.click={sitting.close_hint()}>
        <Icon name={icons.x}/>
      </button>
    </div>
  </section>
}
