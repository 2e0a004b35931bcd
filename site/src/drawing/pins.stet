// The counts, pinned round the edge of the lace.
import widgets/list_keys
import ../rules/clue { Clue }
import ../rules/grid { Corner, Row, Strip, strips }
import ../rules/marks { Marks }
import ../rules/puzzle { clues_on }
import ../rules/stencils { Stencils }
import ../rules/tally { standing_of }
import ./pinning { Pinning }
import ./shapes { Point, outline, strip_corners }

// A puzzle's pins. The strips in `lit` are outlined, and their pins show their names.
pub view Pins(clues: [Clue], pinning: Pinning, marks: Marks, lit: [Strip], on.choose: Strip) {
  live standings = clues.map(clue => standing_of(clue, marks))

  <Layers clues={clues} pinning={pinning} looks={@standings.map(it => it.name)} lit={lit}>
    view head(at, face, watcher) {
      <Head
        face={face}
        watcher={watcher}
        role="button"
        tabindex="0"
        aria-label="{face.label()}, {@standings[at].label}"
        aria-pressed={face.is_lit}
        on.click={on.choose(face.strip)}
        on.keydown.enter={on.choose(face.strip)}
        on.keydown.space.prevent={on.choose(face.strip)}
      />
    }
  </Layers>
}

// All 81 pins, each of which can be switched on or off. `chosen` is none until it's known which are
// on.
pub view PinSwitches(stencils: Stencils, pinning: Pinning, chosen: List<Strip>?, on.switch: Strip) {
  // The Tab key stops once at each side of the lace, and the arrows move along it.
  var cursors: [Row; 3] = [0; 3]

  live clues = clues_on(stencils, strips)
  live is_on = strips.map(strip => chosen.map(pins => pins.has(strip)))

  fn press(strip: Strip, key: KeyEvent) {
    if key.ctrl or key.meta or key.alt { return }
    if neighbor(strip, key.key) is some(next) {
      Window.focus("pin-{next.name()}")
    } else if key.key is "Enter" | " " {
      on.switch(strip)
    } else {
      return
    }

    key.prevent_default()
  }

  <g role="group" aria-label="Pins" aria-busy={chosen is none}>
    <Layers clues={@clues} pinning={pinning} looks={@is_on.map(it => look_of(it))}>
      view head(at, face, watcher) {
        strip = face.strip
        <Head
          face={face}
          watcher={watcher}
          id="pin-{strip.name()}"
          role="switch"
          tabindex={if strip.row == @cursors[Int(strip.corner)] { 0 } else { -1 }}
          aria-label={face.label()}
          aria-checked={@is_on[at]}
          on.focus={@cursors[Int(strip.corner)] = strip.row}
          on.click={on.switch(strip)}
          on.keydown={press(strip, event)}
        />
      }
    </Layers>
  </g>
}

// Right leads to the next number. Up and Down follow the picture, where B's numbers climb.
table move_along(corner: Corner, key: Str) -> list_keys.Move? {
  :right | "ArrowUp"   => :next
  :right | "ArrowDown" => :previous
  _      | _           => list_keys.move_for(key, :row) else list_keys.move_for(key, :column)
}

fn neighbor(strip: Strip, key: Str) -> Strip? {
  move = try move_along(strip.corner, key)
  Strip { ..strip, row: try list_keys.item_after(move, strip.row, 27, :stop, _ => true) }
}

table look_of(is_on: Bool?) -> Literal {
  some(true)  => "on"
  some(false) => "off"
  none        => "undecided"
}

// What a pin's head shows, and where. Its look is a class in pins.css.
data Face { strip: Strip, count: Int, look: Literal, is_lit: Bool, center: Point, radius: F64 }

fn Face.label(self) -> Text { "Strip {@strip.name()} has {@count}" }

// Which pin is pointed at, and which has the focus.
helper attention() {
  var pointed: Strip? = none
  var focused: Strip? = none

  pub fn point_at(strip: Strip?) { @pointed = strip }

  pub fn focus_on(strip: Strip?) { @focused = strip }

  pub fn is_on(strip: Strip) -> Bool { strip == @pointed or strip == @focused }
}

// Draws any pins. `head` is given each one's position in `clues`, and draws a Head that says what
// the pin is for.
view Layers(
  clues: [Clue],
  pinning: Pinning,
  looks: [Literal],
  lit: [Strip] = [],
  head: view(Int, Face, attention),
) {
  live watcher = attention()
  live faces = List.filled_by(clues.size, at => Face {
    strip: clues[at].strip(),
    count: clues[at].count,
    look: looks[at],
    is_lit: lit.has(clues[at].strip()),
    center: pinning.pins[at].head,
    radius: pinning.radius,
  })

  // The lit ones come first, so that their names stay put as the pointer moves.
  live named = List
    .filled_by(@faces.size, at => at)
    .filter(at => @faces[at].is_lit or @watcher.is_on(@faces[at].strip))
    .sorted_by(at => not @faces[at].is_lit)

  live places = pinning.name_places(@named)

  // A shaft, or the thread to a name, may pass a neighbor's head, so they all go underneath.
  for at, place in @places key at {
    <polyline class="thread" points={outline([@faces[@named[at]].center, place])}/>
  }

  for at, face in @faces key at {
    <polyline
      class="shaft {face.look}"
      class.lit={face.is_lit}
      data-shaft={face.strip.name()}
      points={outline(pinning.pins[at].shaft())}
    />
  }

  for at, face in @faces key at { head(at, face, @watcher) }

  for at, place in @places key at {
    <Name name={@faces[@named[at]].strip.name()} place={place} size={pinning.radius}/>
  }
}

// The head, and the ribbon that outlines its strip.
view Head(face: Face, watcher: attention, ...g) {
  <g
    class="pin {face.look}"
    class.lit={face.is_lit}
    style.--head-radius="{face.radius}px"
    data-strip={face.strip.name()}
    on.pointerenter={watcher.point_at(face.strip)}
    on.pointerleave={watcher.point_at(none)}
    on.focus={watcher.focus_on(face.strip)}
    on.blur={watcher.focus_on(none)}
    ...
  >
    <circle cx={face.center.x} cy={face.center.y} r={face.radius}/>
    <text x={face.center.x} y={face.center.y}>"{face.count}"</text>
  </g>
  <polygon class="ribbon" points={outline(strip_corners(face.strip))}/>
}

// A pin's label already gives its name to a screen reader.
view Name(name: Str, place: Point, size: F64) {
  <g
    class="pin-name"
    aria-hidden="true"
    transform="translate({place.x} {place.y}) scale({size / 15.0})"
  >
    <rect x="-16.5" y="-10" width="33" height="20" rx="10"/>
    <text>{name}</text>
  </g>
}
