// The three stencils, whose cells are marked with the pointer or the keyboard.
import icons { Icon }
import ../rules/grid { Position, position_name, positions }
import ../rules/marks { Mark, Marks }
import ../rules/stencils { Cell, Scale, cell_at }
import ./shapes { cell_shape, stencil_view_box }

pub data Move { cell: Cell, mark: Mark }

// A click steps through the marks in `cycle`, and a right click steps back. Stencils in `locked`
// are shown as given, and cells in `lit` are outlined. `on.point` tells which cell is pointed at.
pub view StencilEditor(
  marks: Marks,
  cycle: [Mark],
  locked: [Scale] = [],
  lit: [Cell] = [],
  on.move: Move,
  on.point: Cell?,
) {
  <div class="stencils">
    for scale in Scale.all {
      <Stencil
        scale={scale}
        marks={marks}
        cycle={cycle}
        is_locked={locked.has(scale)}
        lit={lit}
        on.move={on.move(value)}
        on.point={on.point(value)}
      />
    }
  </div>
}

view Stencil(
  scale: Scale,
  marks: Marks,
  cycle: [Mark],
  is_locked: Bool,
  lit: [Cell],
  on.move: Move,
  on.point: Cell?,
) {
  // The Tab key stops once at each stencil, and the arrows move within it.
  var cursor: Position = 0

  fn step(cell: Cell, steps: Int) {
    at = (cycle.find(marks[cell]) else 0) + steps
    on.move(Move { cell, mark: cycle[at.floor_mod(cycle.size)] })
  }

  fn press(position: Position, key: KeyEvent) {
    if key.ctrl or key.meta or key.alt { return }
    cell = cell_at(scale, position)
    if neighbor(key.key, position) is some(next) {
      Window.focus("cell-{cell_at(scale, next)}")
    } else if mark_for_key(key.key) is some(mark) and cycle.has(mark) {
      on.move(Move { cell, mark })
    } else if key.key is "Enter" | " " {
      step(cell, 1)
    } else {
      return
    }

    key.prevent_default()
  }

  <figure class="stencil scale-{scale.name}" class.locked={is_locked}>
    <svg viewBox={stencil_view_box} role="group" aria-label="{scale.label} stencil">
      for position in positions {
        cell = cell_at(scale, position)
        <g
          id="cell-{cell}"
          class="cell {marks[cell].name}"
          class.lit={lit.has(cell)}
          role="button"
          tabindex={if position == @cursor { 0 } else { -1 }}
          aria-label="{scale.label}, {position_name(position)}: {marks[cell].name}"
          aria-disabled={is_locked}
          on.click={step(cell, 1)}
          on.contextmenu.prevent={step(cell, -1)}
          on.keydown={press(position, event)}
          on.pointerenter={if not event.touch { on.point(cell) }}
          on.pointerleave={on.point(none)}
          on.focus={@cursor = position}
          on.keyup={if event.key == "Tab" or event.key.starts_with("Arrow") { on.point(cell) }}
          on.blur={on.point(none)}
        >
          <CellFace position={position} mark={marks[cell]}/>
        </g>
      }
    </svg>
    <figcaption>
      {scale.label}
      if is_locked { <small><Icon name={icons.lock}/>"given"</small> }
    </figcaption>
  </figure>
}

view CellFace(position: Position, mark: Mark) {
  live shape = cell_shape(position)

  <polygon class="rim" points={@shape.points(0.95)}/>
  <polygon class="face" points={@shape.points(0.8)}/>
  if mark != :kept {
    <text x={@shape.center.x} y={@shape.center.y}>
      if mark == :open { "?" } else { "×" }
    </text>
  }
}

table mark_for_key(key: Str) -> Mark? {
  "k" or "K"              => :kept
  "x" or "X"              => :cut
  "Backspace" or "Delete" => :open
  else                    => none
}

fn neighbor(key: Str, position: Position) -> Position? {
  match (key, position) {
    ("ArrowLeft", _) => max(position - 1, 0)
    ("ArrowRight", _) => min(position + 1, 8)
    ("ArrowUp", 0..=3) => 0
    ("ArrowUp", _) => (position - 4).clamp(1, 3)
    ("ArrowDown", 0) => 2
    ("ArrowDown", 1..=3) => position + 4
    ("ArrowDown", _) => position
    else => none
  }
}
