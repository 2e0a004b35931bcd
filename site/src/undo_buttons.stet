// A toolbar's Undo and Redo.
import icons { Icon }

pub view UndoButtons(can_undo: Bool, can_redo: Bool, on.undo, on.redo) {
  <button
    class="ghost icon"
    aria-label="Undo"
    data-tip="Undo"
    disabled={not can_undo}
    on.click={on.undo()}
  >
    <Icon name={icons.undo_2}/>
  </button>
  <button
    class="ghost icon"
    aria-label="Redo"
    data-tip="Redo"
    disabled={not can_redo}
    on.click={on.redo()}
  >
    <Icon name={icons.redo_2}/>
  </button>
}
