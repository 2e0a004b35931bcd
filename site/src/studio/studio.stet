// Where someone cuts a lace of their own, and turns it into a puzzle for a friend.
import icons { Icon }
import widgets/toasts
import ../commands { undo_commands }
import ../drawing/lace { Lace }
import ../drawing/pinning { pinning_for }
import ../drawing/pins { PinSwitches }
import ../drawing/shapes { lace_frame }
import ../drawing/stencil_editor { Move, StencilEditor }
import ../keyboard { Press, Shortcuts }
import ../rules/grid { Strip, strips }
import ../rules/marks { marks_of }
import ../rules/offer { plain_pins }
import ../rules/stencils { Cell, cells, piece_product }
import ../screen_width
import ../undo_buttons { UndoButtons }
import ./draft
import ./judging { judging }
import ./offer_card { OfferCard }
import ./pins_card { PinsCard }

// This outlasts a visit to another screen.
var shows_pins = false

fn obey(press: Press) {
  if press.command == :undo { draft.step_back() }
  if press.command == :redo { draft.step_forward() }
}

fn cut_or_keep(move: Move) {
  if not draft.set_cell(move.cell, move.mark == :kept) {
    toasts.show("A stencil has to keep at least one cell.")
  }
}

pub view Studio() {
  var pointed: Cell? = none

  live judge = judging()
  live pinning = pinning_for(strips, screen_width.is_narrow)

  // No count can determine these cells. A second twin may put others in doubt too.
  live doubtful =
    cells.filter(cell => draft.twin is some(other) and other[cell] != draft.stencils[cell])

  // A click that comes before the verdict does just what it would have done afterward.
  fn switch_pin(strip: Strip) {
    draft.switch_pin(strip, @judge.pins else plain_pins(draft.stencils))
  }

  <Shortcuts commands={undo_commands} on.press={obey(value)}/>
  <main class="bench">
    <div class="picture">
      <Lace
        marks={marks_of(draft.stencils)}
        echo={@pointed}
        is_dyed
        frame={if @shows_pins { @pinning.frame } else { lace_frame }}
      >
        if @shows_pins {
          <PinSwitches
            stencils={draft.stencils}
            pinning={@pinning}
            chosen={@judge.pins}
            on.switch={switch_pin(value)}
          />
        }
      </Lace>
    </div>
    <div class="tools">
      <div class="toolbar">
        <h2>"Studio"</h2>
        <UndoButtons
          can_undo={draft.can_undo}
          can_redo={draft.can_redo}
          on.undo={draft.step_back()}
          on.redo={draft.step_forward()}
        />
        <button on.click={draft.shuffle()}><Icon name={icons.dices}/>"Shuffle"</button>
      </div>
      <StencilEditor
        marks={marks_of(draft.stencils)}
        cycle={[:kept, :cut]}
        lit={@doubtful}
        on.move={cut_or_keep(value)}
        on.point={@pointed = value}
      />
      <section class="panel">
        <h3>"Cut a lace of your own"</h3>
        <p>"Click a cell to cut it or put it back, and watch it echo."</p>
        <p>"This lace has {piece_product(draft.stencils)}."</p>
      </section>
      <PinsCard shows_pins={@shows_pins} on.toggle={@shows_pins = not @shows_pins}/>
      <OfferCard judge={@judge}/>
    </div>
  </main>
}
