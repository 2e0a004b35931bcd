// The counts, pinned round the edge of the lace.
import ../rules/grid { Strip }
import ../rules/marks { Marks }
import ../rules/search { Clue }
import ../rules/tally { standing_of }
import ./pinning { Pinning }
import ./shapes { Point, outline, strip_corners }

// The strips in `lit` are outlined, and their pins show their names.
pub view Pins(clues: [Clue], pinning: Pinning, marks: Marks, lit: [Strip], on.choose: Strip) {
  var pointed: Strip? = none
  var focused: Strip? = none

  // The lit ones come first, so that their names stay put as the pointer moves.
  live named = List
    .filled_by(clues.size, at => at)
    .filter(at => lit.has(clues[at].strip()) or [@focused, @pointed].has(clues[at].strip()))
    .sorted_by(at => not lit.has(clues[at].strip()))

  live places = pinning.name_places(@named)

  // A shaft, or the thread to a name, may pass a neighbor's head, so they all go underneath.
  for at, place in @places key at {
    <polyline class="thread" points={outline([pinning.pins[@named[at]].head, place])}/>
  }

  for at, clue in clues key clue.name() {
    <polyline
      class="shaft {standing_of(clue, marks).name}"
      class.lit={lit.has(clue.strip())}
      data-shaft={clue.name()}
      points={outline([pinning.pins[at].head, pinning.pins[at].entry])}
    />
  }

  for at, clue in clues key clue.name() {
    strip = clue.strip()
    pin = pinning.pins[at]
    standing = standing_of(clue, marks)
    <g
      class="pin {standing.name}"
      class.lit={lit.has(strip)}
      style.--head-radius="{pinning.radius}px"
      data-strip={clue.name()}
      role="button"
      tabindex="0"
      aria-label="Strip {clue.name()} has {clue.count}, {standing.label}"
      aria-pressed={lit.has(strip)}
      on.pointerenter={@pointed = strip}
      on.pointerleave={@pointed = none}
      on.focus={@focused = strip}
      on.blur={@focused = none}
      on.click={on.choose(strip)}
      on.keydown.enter={on.choose(strip)}
      on.keydown.space.prevent={on.choose(strip)}
    >
      <circle cx={pin.head.x} cy={pin.head.y} r={pinning.radius}/>
      <text x={pin.head.x} y={pin.head.y}>"{clue.count}"</text>
    </g>
    <polygon class="ribbon" points={outline(strip_corners(strip))}/>
  }

  for at, place in @places key at {
    <Name name={clues[@named[at]].name()} place={place} size={pinning.radius}/>
  }
}

// A pin's label already gives its name to a screen reader.
view Name(name: Str, place: Point, size: F64) {
  <g
    class="pin-name"
    aria-hidden="true"
    transform="translate({place.x} {place.y}) scale({size / 15.0})"
  >
    <rect x="-16.5" y="-10" width="33" height="20" rx="10"/>
    <text>{name}</text>
  </g>
}
