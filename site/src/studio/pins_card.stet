// Who chooses the draft's pins, and the button that shows them all.
import icons { Icon }
import ./draft

pub view PinsCard(shows_pins: Bool, on.toggle) {
  // Its button is about to go, so the focus moves to the one beside it.
  fn give_up_pins() {
    draft.give_up_pins()
    Window.focus("choose-pins")
  }

  <section class="panel">
    <div class="row">
      <button id="choose-pins" aria-pressed={shows_pins} on.click={on.toggle()}>
        <Icon name={icons.pin}/>"Choose the pins"
      </button>
      if draft.own_pins is not none {
        <button on.click={give_up_pins()}>"Let the page choose"</button>
      }
    </div>
    <p role="status">
      if draft.own_pins is some(own) {
        "You’ve chosen {own.size.with_noun("pin", "pins")}."
      } else {
        "The page chooses the pins until you change one."
      }
    </p>
    if shows_pins {
      <p>"Click a faint pin to put it on, or a bright one to take it off."</p>
    }
  </section>
}
