// Where someone cuts a lace of their own, and turns it into a puzzle for a friend.
import icons { Icon }
import random
import storage
import extra/undo
import widgets/shortcuts
import widgets/toasts
import ./background { in_background }
import ./commands { undo_commands }
import ./drawing/lace { Lace }
import ./drawing/pinning { pinning_for }
import ./drawing/pins { PinSwitches }
import ./drawing/shapes { lace_frame }
import ./drawing/stencil_editor { Move, StencilEditor }
import ./level_badge { LevelBadge }
import ./rules/design { Design }
import ./rules/generator { random_stencils }
import ./rules/grid { Strip, strips }
import ./rules/marks { marks_of }
import ./rules/offer { Offer, offer_for, plain_pins }
import ./rules/puzzle { find_twin }
import ./rules/stencils { Cell, Stencils, cells, piece_product, stencils_from }
import ./screen_width
import ./sharing
import ./undo_buttons { UndoButtons }

const first_design =
  Design.of(stencils_from("######### .###.###. ##.##.#.#")) else panic("no stencil is empty")

var history = undo.History<Design>.new()
var shows_pins = false
var listener = shortcuts.Listener()

// Undo mustn't erase another tab's work.
live saved = storage.slot("design", first_design, on.outside_change: @history.clear())
live design = @saved.value.stencils
live own_pins = @saved.value.own_pins()
live twin = find_twin(@design)

fn change_to(changed: Design) {
  if changed == @saved.value { return }
  @history.record(@saved.value)
  @saved.set(changed)
}

fn step_back() {
  var changed = copy @saved.value
  if @history.undo(edit changed) { @saved.set(changed) }
}

fn step_forward() {
  var changed = copy @saved.value
  if @history.redo(edit changed) { @saved.set(changed) }
}

pub fn press(key: KeyEvent) {
  command = @listener.press(key, undo_commands)
  if command == :undo { step_back() }
  if command == :redo { step_forward() }
}

fn cut_or_keep(move: Move) {
  if @saved.value.with_cell(move.cell, move.mark == :kept) is some(changed) {
    change_to(changed)
  } else {
    toasts.show("A stencil has to keep at least one cell.")
  }
}

fn shuffle() {
  var rng = random.new(Random.bytes(8).load_le64(0))
  stencils = random_stencils(edit rng)
  change_to(@saved.value.with_stencils(stencils) else panic("a shuffle cuts only a few cells"))
}

// It names its design, pins and all, so that it's never shown for another.
data Verdict { design: Design, offer: Offer? }

fn judge(judged: Design) -> Verdict { Verdict { design: judged, offer: offer_for(judged) } }

pub view Studio() {
  var pointed: Cell? = none
  var latest: Verdict? = none

  // This is none until the design that's shown has been judged.
  live verdict = if @latest?.design == @saved.value { @latest } else { none }

  // The page's own pins come with the verdict, so this is none until then.
  live pins: List<Strip>? = if @own_pins is not none {
    @own_pins
  } else if @twin is not none {
    some([])
  } else {
    @verdict?.offer?.pins
  }

  live pinning = pinning_for(strips, screen_width.is_narrow)

  // No count can determine these cells. A second twin may put others in doubt too.
  live doubtful = cells.filter(cell => @twin is some(other) and other[cell] != @design[cell])

  // Judging can take most of a second.
  task judge_design {
    run while @twin is none
    restart on @saved.value

    shown = @saved.value
    @latest = await in_background(() => judge(shown))
  }

  // A click that comes before the verdict does just what it would have done afterward.
  fn switch_pin(strip: Strip) {
    change_to(@saved.value.with_pin_switched(strip, @pins else plain_pins(@design)))
  }

  <main class="bench">
    <div class="picture">
      <Lace
        marks={marks_of(@design)}
        echo={@pointed}
        is_dyed
        frame={if @shows_pins { @pinning.frame } else { lace_frame }}
      >
        if @shows_pins {
          <PinSwitches
            stencils={@design}
            pinning={@pinning}
            chosen={@pins}
            on.switch={switch_pin(value)}
          />
        }
      </Lace>
    </div>
    <div class="tools">
      <div class="toolbar">
        <h2>"Studio"</h2>
        <UndoButtons
          can_undo={@history.can_undo()}
          can_redo={@history.can_redo()}
          on.undo={step_back()}
          on.redo={step_forward()}
        />
        <button on.click={shuffle()}><Icon name={icons.dices}/>"Shuffle"</button>
      </div>
      <StencilEditor
        marks={marks_of(@design)}
        cycle={[:kept, :cut]}
        lit={@doubtful}
        on.move={cut_or_keep(value)}
        on.point={@pointed = value}
      />
      <section class="panel">
        <h3>"Cut a lace of your own"</h3>
        <p>"Click a cell to cut it or put it back, and watch it echo."</p>
        <p>"This lace has {piece_product(@design)}."</p>
      </section>
      <Choosing/>
      <Sharing verdict={@verdict}/>
    </div>
  </main>
}

view Choosing() {
  // Its button is about to go, so the focus moves to the one beside it.
  fn give_up_pins() {
    change_to(@saved.value.without_own_pins())
    Window.focus("choose-pins")
  }

  <section class="panel">
    <div class="row">
      <button id="choose-pins" aria-pressed={@shows_pins} on.click={@shows_pins = not @shows_pins}>
        <Icon name={icons.pin}/>"Choose the pins"
      </button>
      if @own_pins is not none {
        <button on.click={give_up_pins()}>"Let the page choose"</button>
      }
    </div>
    <p role="status">
      if @own_pins is some(own) {
        "You’ve chosen {own.size.with_noun("pin", "pins")}."
      } else {
        "The page chooses the pins until you change one."
      }
    </p>
    if @shows_pins {
      <p>"Click a faint pin to put it on, or a bright one to take it off."</p>
    }
  </section>
}

view Sharing(verdict: Verdict?) {
  live offer = verdict?.offer

  fn copy_link() {
    offered = @offer else return
    sharing.copy_link(offered.link.text(), "Choose “Play it”, and copy the address.")
  }

  <section class="panel">
    if @twin is none {
      <h3>"Set it as a puzzle"</h3>
      <p>"Whoever opens the link sees only some counts, which no other stencils fit."</p>
      <div class="row">
        // A link with no warning says that hints solve it, so it waits for the verdict.
        <button class="primary" disabled={@offer is none} on.click={copy_link()}>
          <Icon name={icons.link}/>"Copy the link"
        </button>
        if @offer is some(offer) {
          <a class="button" href="?play={offer.link.text()}">"Play it"</a>
          <LevelBadge level={offer.level}/>
        } else {
          <button disabled>"Play it"</button>
          if verdict is none { <span class="muted">"Checking…"</span> }
        }
      </div>
      <p class="warning" role="status">
        if @offer?.level == :trial_and_error {
          "This puzzle has one answer, but takes trial and error."
        } else if verdict is not none and @offer is none {
          "Other stencils fit your pins too, so there’s no link. Put on more pins."
        }
      </p>
    } else {
      <h3>"This lace has a twin"</h3>
      <p>
        "Flip all the outlined cells, and none of the 81 strips would change its count. " "So it can’t be a puzzle until you change something."
      </p>
    }
  </section>
}
