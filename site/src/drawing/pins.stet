// The counts, pinned round the edge of the lace.
import ../rules/grid { Strip }
import ../rules/marks { Marks }
import ../rules/search { Clue }
import ../rules/tally { standing_of }
import ./pinning { Pinning }
import ./shapes { outline, strip_corners }

// The strips in `lit` are outlined.
pub view Pins(clues: [Clue], pinning: Pinning, marks: Marks, lit: [Strip], on.choose: Strip) {
  // A shaft may pass a neighbor's head, so they all go underneath.
  for at, clue in clues key clue.name() {
    <polyline
      class="shaft {standing_of(clue, marks).name}"
      class.lit={lit.has(clue.strip())}
      data-shaft={clue.name()}
      points={outline([pinning.pins[at].head, pinning.pins[at].entry])}
    />
  }

  for at, clue in clues key clue.name() {
    strip = clue.strip()
    pin = pinning.pins[at]
    standing = standing_of(clue, marks)
    <g
      class="pin {standing.name}"
      class.lit={lit.has(strip)}
      style.--head-radius="{pinning.radius}px"
      data-strip={clue.name()}
      role="button"
      tabindex="0"
      aria-label="Strip {clue.name()} has {clue.count}, {standing.label}"
      aria-pressed={lit.has(strip)}
      on.click={on.choose(strip)}
      on.keydown.enter={on.choose(strip)}
      on.keydown.space.prevent={on.choose(strip)}
    >
      <circle cx={pin.head.x} cy={pin.head.y} r={pinning.radius}/>
      <text x={pin.head.x} y={pin.head.y}>"{clue.count}"</text>
    </g>
    <polygon class="ribbon" points={outline(strip_corners(strip))}/>
  }
}
