// How to play, with one lace shown after each of its three cuts.
import widgets/dialog
import widgets/shortcuts
import ./commands { puzzle_commands, undo_commands }
import ./drawing/keepsake { Keepsake }
import ./drawing/shapes { cell_shape, stencil_view_box }
import ./rules/grid { positions }
import ./rules/stencils { Scale, Stencils, cell_at, cells, scale_of, stencils_from }

const example = stencils_from("######.## ##.##.#.# .###.###.")

// The example as it stands once this stencil has cut, and the smaller ones haven't.
fn after_cut(scale: Scale) -> Stencils {
  var stencils = example
  for cell in cells {
    if Int(scale_of(cell)) > Int(scale) { stencils[cell] = true }
  }

  stencils
}

table caption(scale: Scale) -> Str {
  :large  => "The large stencil drops some ninths."
  :middle => "The middle one cuts each survivor."
  :small  => "The small one cuts each of theirs."
}

pub view Help(on.close) {
  <dialog.Dialog class="help" aria-label="How to play" on.close={on.close()}>
    <header>
      <h2>"How to play"</h2>
      <button on.click={on.close()}>"Close"</button>
    </header>
    <div class="cuts">
      for scale in Scale.all { <Cut scale={scale}/> }
    </div>
    <p>
      "A tiny triangle remains only if all three stencils keep it. In a triangle that points down, "
      "the stencil is given a " <b>"half turn"</b> " to fit. No stencil is empty."
    </p>
    <p>
      "Each pin counts the pieces along the strip that it points into, and only one set of "
      "stencils fits all the counts. Mark all 27 cells to finish. Click a cell to keep it, again "
      "to cut it, and again to clear it. A right click goes the other way round."
    </p>
    <p>
      "A pin has the " <b>"name"</b> " of its strip, such as B2, which it shows when you point at "
      "it or choose it. The letter says which corner the strips are counted from: A from the top, "
      "B from the right and C from the left. The number runs from 1 at that corner to 27 along "
      "the opposite side, so B2 is the second strip from the right corner."
    </p>
    <p>
      "Click a pin to see its count as a " <b>"sum of products"</b> ". Short strips and prime "
      "numbers are good places to start. If you’re stuck, " <b>"Split"</b>
      " tells you what each product comes to, and " <b>"Hint"</b> " explains the next step."
    </p>
    <details>
      <summary>"Keyboard"</summary>
      <p>
        "In a stencil, the arrows move, " <kbd>"K"</kbd> " keeps and " <kbd>"X"</kbd> " cuts. "
        "In a puzzle, " <kbd>"Backspace"</kbd> " clears."
      </p>
      <p>
        "Among the studio’s pins, " <kbd>"Tab"</kbd> " goes from side to side, the arrows move "
        "along a side, and " <kbd>"Space"</kbd> " puts a pin on or takes it off."
      </p>
      <h3>"In a puzzle or the studio"</h3>
      <shortcuts.Sheet commands={undo_commands}/>
      <h3>"Only in a puzzle"</h3>
      <shortcuts.Sheet commands={puzzle_commands}/>
    </details>
  </dialog.Dialog>
}

view Cut(scale: Scale) {
  <figure class="scale-{scale.name}">
    <svg class="cutter" viewBox={stencil_view_box} aria-hidden="true">
      for position in positions {
        <polygon
          class.kept={example[cell_at(scale, position)]}
          points={cell_shape(position).points(0.8)}
        />
      }
    </svg>
    <Keepsake stencils={after_cut(scale)}/>
    <figcaption>{caption(scale)}</figcaption>
  </figure>
}
