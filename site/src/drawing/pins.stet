// The counts, pinned round the edge of the lace.
import widgets/list_keys
import ../rules/clue { Clue }
import ../rules/grid { Corner, Row, Strip, strips }
import ../rules/marks { Marks }
import ../rules/puzzle { clues_on }
import ../rules/stencils { Stencils }
import ../rules/tally { standing_of }
import ./pinning { Pinning }
import ./shapes { Point, outline, strip_corners }

// The strips in `lit` are outlined, and their pins show their names.
pub view Pins(clues: [Clue], pinning: Pinning, marks: Marks, lit: [Strip], on.choose: Strip) {
  var pointed: Strip? = none
  var focused: Strip? = none

  // The lit ones come first, so that their names stay put as the pointer moves.
  live named = List
    .filled_by(clues.size, at => at)
    .filter(at => lit.has(clues[at].strip()) or [@focused, @pointed].has(clues[at].strip()))
    .sorted_by(at => not lit.has(clues[at].strip()))

  live places = pinning.name_places(@named)

  // A shaft, or the thread to a name, may pass a neighbor's head, so they all go underneath.
  for at, place in @places key at {
    <polyline class="thread" points={outline([pinning.pins[@named[at]].head, place])}/>
  }

  for at, clue in clues key clue.name() {
    <polyline
      class="shaft {standing_of(clue, marks).name}"
      class.lit={lit.has(clue.strip())}
      data-shaft={clue.name()}
      points={outline(pinning.pins[at].shaft())}
    />
  }

  for at, clue in clues key clue.name() {
    strip = clue.strip()
    pin = pinning.pins[at]
    standing = standing_of(clue, marks)
    <g
      class="pin {standing.name}"
      class.lit={lit.has(strip)}
      style.--head-radius="{pinning.radius}px"
      data-strip={clue.name()}
      role="button"
      tabindex="0"
      aria-label="Strip {clue.name()} has {clue.count}, {standing.label}"
      aria-pressed={lit.has(strip)}
      on.pointerenter={@pointed = strip}
      on.pointerleave={@pointed = none}
      on.focus={@focused = strip}
      on.blur={@focused = none}
      on.click={on.choose(strip)}
      on.keydown.enter={on.choose(strip)}
      on.keydown.space.prevent={on.choose(strip)}
    >
      <circle cx={pin.head.x} cy={pin.head.y} r={pinning.radius}/>
      <text x={pin.head.x} y={pin.head.y}>"{clue.count}"</text>
    </g>
    <polygon class="ribbon" points={outline(strip_corners(strip))}/>
  }

  for at, place in @places key at {
    <Name name={clues[@named[at]].name()} place={place} size={pinning.radius}/>
  }
}

// All 81 pins, each of which can be switched on or off. `chosen` is none until it's known which are
// on.
pub view PinSwitches(stencils: Stencils, pinning: Pinning, chosen: List<Strip>?, on.switch: Strip) {
  var pointed: Int? = none
  var focused: Int? = none

  // The Tab key stops once at each side of the lace, and the arrows move along it.
  var cursors: [Row; 3] = [0; 3]

  live clues = clues_on(stencils, strips)
  live is_on = strips.map(strip => chosen.map(pins => pins.has(strip)))
  live named = List.filled_by(81, at => at).filter(at => at == @focused or at == @pointed)
  live places = pinning.name_places(@named)

  fn press(strip: Strip, key: KeyEvent) {
    if key.ctrl or key.meta or key.alt { return }
    if neighbor(strip, key.key) is some(next) {
      Window.focus("pin-{next.name()}")
    } else if key.key is "Enter" | " " {
      on.switch(strip)
    } else {
      return
    }

    key.prevent_default()
  }

  <g role="group" aria-label="Pins" aria-busy={chosen is none}>
    for at, place in @places key at {
      <polyline class="thread" points={outline([pinning.pins[@named[at]].head, place])}/>
    }

    for at, pin in pinning.pins key at {
      <polyline class="shaft {look_of(@is_on[at])}" points={outline(pin.shaft())}/>
    }

    for at, clue in @clues key at {
      strip = clue.strip()
      head = pinning.pins[at].head
      <g
        id="pin-{clue.name()}"
        class="pin {look_of(@is_on[at])}"
        style.--head-radius="{pinning.radius}px"
        data-strip={clue.name()}
        role="switch"
        tabindex={if strip.row == @cursors[Int(strip.corner)] { 0 } else { -1 }}
        aria-label="Strip {clue.name()} has {clue.count}"
        aria-checked={@is_on[at]}
        on.pointerenter={@pointed = at}
        on.pointerleave={@pointed = none}
        on.focus={
          @focused = at
          @cursors[Int(strip.corner)] = strip.row
        }
        on.blur={@focused = none}
        on.click={on.switch(strip)}
        on.keydown={press(strip, event)}
      >
        <circle cx={head.x} cy={head.y} r={pinning.radius}/>
        <text x={head.x} y={head.y}>"{clue.count}"</text>
      </g>
      <polygon class="ribbon" points={outline(strip_corners(strip))}/>
    }

    for at, place in @places key at {
      <Name name={strips[@named[at]].name()} place={place} size={pinning.radius}/>
    }
  </g>
}

// Right leads to the next number. Up and Down follow the picture, where B's numbers climb.
table move_along(corner: Corner, key: Str) -> list_keys.Move? {
  :right | "ArrowUp"   => :next
  :right | "ArrowDown" => :previous
  _      | _           => list_keys.move_for(key, :row) else list_keys.move_for(key, :column)
}

fn neighbor(strip: Strip, key: Str) -> Strip? {
  move = try move_along(strip.corner, key)
  Strip { ..strip, row: try list_keys.item_after(move, strip.row, 27, :stop, _ => true) }
}

table look_of(is_on: Bool?) -> Literal {
  some(true)  => "on"
  some(false) => "off"
  none        => "undecided"
}

// A pin's label already gives its name to a screen reader.
view Name(name: Str, place: Point, size: F64) {
  <g
    class="pin-name"
    aria-hidden="true"
    transform="translate({place.x} {place.y}) scale({size / 15.0})"
  >
    <rect x="-16.5" y="-10" width="33" height="20" rx="10"/>
    <text>{name}</text>
  </g>
}
