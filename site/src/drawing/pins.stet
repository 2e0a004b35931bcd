// The counts, pinned round the edge of the lace.
import ../rules/grid { Strip }
import ../rules/marks { Marks }
import ../rules/search { Clue }
import ../rules/tally { standing_of }
import ./shapes { outline, pin_for, pin_radius, strip_corners }

// The strips in `lit` are outlined.
pub view Pins(clues: [Clue], marks: Marks, lit: [Strip], on.choose: Strip) {
  live pinned = clues.map(clue => clue.strip())

  for clue in clues key clue.name() {
    strip = clue.strip()
    pin = pin_for(strip, @pinned)
    standing = standing_of(clue, marks)
    <g
      class="pin {standing.name}"
      class.lit={lit.has(strip)}
      data-strip={clue.name()}
      role="button"
      tabindex="0"
      aria-label="Strip {clue.name()} has {clue.count}, {standing.label}"
      aria-pressed={lit.has(strip)}
      on.click={on.choose(strip)}
      on.keydown.enter={on.choose(strip)}
      on.keydown.space.prevent={on.choose(strip)}
    >
      <polyline class="shaft" points={outline([pin.head, pin.entry])}/>
      <circle cx={pin.head.x} cy={pin.head.y} r={pin_radius}/>
      <text x={pin.head.x} y={pin.head.y}>"{clue.count}"</text>
    </g>
    <polygon class="ribbon" points={outline(strip_corners(strip))}/>
  }
}
