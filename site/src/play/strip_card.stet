// A close look at one strip: its tiles laid out flat, and its count as a sum of products.
import icons { Icon }
import ../drawing/shapes { cell_shape, flat_shape, stencil_view_box }
import ../rules/clue { Clue }
import ../rules/counting { Part }
import ../rules/grid { Strip, positions }
import ../rules/marks { Marks, thread_of }
import ../rules/stencils { Cell, Scale, Stencils, cell_at }
import ../rules/tally { Share, factor_span, part_span, shares_of, span_of, standing_of }
import ./sitting { sitting }

// `on.point` tells which part is pointed at.
pub view StripCard(clue: Clue, solution: Stencils, sitting: sitting, on.point: Part?) {
  live standing = standing_of(clue, sitting.marks)
  live is_split = sitting.is_split(clue.strip())
  live shares = shares_of(clue, solution)

  <section class="panel strip-card" aria-label="Strip">
    <header>
      <div>
        <h3>"Strip {clue.name()} has {clue.count.with_noun("piece", "pieces")}"</h3>
        <p class="so-far {@standing.name}">
          "Your marks leave {span_of(clue, sitting.marks).text()}: {@standing.label}"
        </p>
      </div>
      <button class="ghost icon" aria-label="Previous strip" on.click={sitting.browse(-1)}>
        <Icon name={icons.chevron_left}/>
      </button>
      <button class="ghost icon" aria-label="Next strip" on.click={sitting.browse(1)}>
        <Icon name={icons.chevron_right}/>
      </button>
    </header>
    <FlatStrip strip={clue.strip()} marks={sitting.marks}/>
    <ol class="parts" on.pointerleave={on.point(none)}>
      for at, share in @shares key at {
        <li
          tabindex="0"
          on.pointerenter={on.point(share.part)}
          on.focus={on.point(share.part)}
          on.blur={on.point(none)}
        >
          <Product share={share} marks={sitting.marks} is_split={@is_split}/>
        </li>
      }
    </ol>
    <footer>
      <small>
        "Count the kept cells that it crosses in each stencil, and multiply."
        if @shares.size > 1 { " Then add up the rows." }
      </small>
      if @is_split {
        <strong class="sum">
          "{@shares.map(share => "{share.pieces}").join(" + ")} = {clue.count}"
        </strong>
      } else if @shares.size > 1 and not sitting.is_solved {
        <button
          class="small"
          data-tip="A hint: see what each row really adds"
          on.click={sitting.split(clue.strip())}
        >
          <Icon name={icons.split}/>"Split the {clue.count}"
        </button>
      }
    </footer>
  </section>
}

view FlatStrip(strip: Strip, marks: Marks) {
  <svg class="flat" viewBox="0 0 {20 * max(strip.row + 1, 18)} 18" aria-hidden="true">
    for at, tile in strip.tiles() key at {
      <polygon class={thread_of(marks, tile).name} points={flat_shape(at).points(0.84)}/>
    }
  </svg>
}

view Product(share: Share, marks: Marks, is_split: Bool) {
  for scale in Scale.all {
    <Factor scale={scale} crossed={share.part.cells(scale)} marks={marks}/>
    <span class="sign">
      if scale == :small { " = " } else { " × " }
    </span>
  }
  <span class="product">
    {part_span(share.part, marks).text()}
    if is_split { <strong class="share">" needs {share.pieces}"</strong> }
  </span>
}

view Factor(scale: Scale, crossed: [Cell], marks: Marks) {
  <span class="factor scale-{scale.name}">
    <svg viewBox={stencil_view_box} aria-hidden="true">
      for position in positions {
        cell = cell_at(scale, position)
        <polygon
          class={marks[cell].name}
          class.crossed={crossed.has(cell)}
          points={cell_shape(position).points(0.8)}
        />
      }
    </svg>
    {factor_span(crossed, marks).text()}
  </span>
}
