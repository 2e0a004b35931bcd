// The screen on which a puzzle is solved.
import icons { Icon }
import widgets/shortcuts
import ../background { in_background }
import ../commands { puzzle_commands, undo_commands }
import ../drawing/lace { Lace, Spotlight }
import ../drawing/pinning { pinning_for }
import ../drawing/pins { Pins }
import ../drawing/stencil_editor { StencilEditor }
import ../level_badge { LevelBadge }
import ../rules/challenge { Challenge }
import ../rules/clue { strips_of }
import ../rules/counting { Part }
import ../rules/level { Level, level_of }
import ../rules/stencils { Cell }
import ../screen_width
import ../sharing { link_to }
import ../undo_buttons { UndoButtons }
import ./hint_card { HintCard }
import ./legend { Legend }
import ./session { sitting }
import ./solved_card { SolvedCard }
import ./strip_card { StripCard }

// The children are drawn above the puzzle, and the shortcuts work from there too.
pub view Play(challenge: Challenge, children: view()) {
  live game = sitting(challenge)
  var listener = shortcuts.Listener()

  fn press(key: KeyEvent) {
    command = @listener.press(key, undo_commands + puzzle_commands) else return
    match command {
      // A key that's held down would give the whole puzzle away.
      :hint => if not key.repeat { @game.ask_for_hint() }
      :undo => @game.step_back()
      :redo => @game.step_forward()
      :next_strip => @game.browse(1)
      :previous_strip => @game.browse(-1)
    }
  }

  <div class="sitting" on.keydown={press(event)}>
    children()
    <Bench challenge={challenge} game={@game}/>
  </div>
}

view Bench(challenge: Challenge, game: sitting) {
  var pointed: Cell? = none
  var pointed_part: Part? = none
  var level: Level? = none

  live pinning = pinning_for(strips_of(challenge.puzzle.clues), screen_width.is_narrow)

  // A puzzle that has no next one needs its level, to offer another. A link opens without waiting
  // for it.
  task judge_level {
    run while challenge.next is none

    puzzle = challenge.puzzle
    @level = await in_background(() => level_of(puzzle))
  }

  task forget_part {
    restart on game.chosen

    @pointed_part = none
  }

  <main class="bench">
    <div class="picture">
      <Lace
        marks={game.marks}
        echo={if not game.is_solved { @pointed } else { none }}
        is_dyed={game.is_solved}
        frame={@pinning.frame}
      >
        <Pins
          clues={challenge.puzzle.clues}
          pinning={@pinning}
          marks={game.marks}
          lit={game.lit_strips}
          on.choose={game.choose(value)}
        />
        if @pointed_part is some(one) and game.chosen_clue is some(clue) {
          <Spotlight lit={clue.strip().tiles().filter(tile => one.holds(tile))}/>
        }
      </Lace>
    </div>
    <div class="tools">
      <Toolbar challenge={challenge} level={@level} game={game}/>
      <StencilEditor
        marks={game.marks}
        cycle={[:open, :kept, :cut]}
        locked={challenge.given}
        lit={game.lit_cells}
        on.move={game.mark(value.cell, value.mark)}
        on.point={@pointed = value}
      />
      if game.is_solved {
        <SolvedCard challenge={challenge} level={@level} hints={game.hints_taken}/>
      }
      if game.hint is some(hint) { <HintCard hint={hint} game={game}/> }
      if game.chosen_clue is some(clue) {
        <StripCard
          clue={clue}
          solution={challenge.puzzle.solution}
          game={game}
          on.point={@pointed_part = value}
        />
      } else if not game.is_solved {
        <Legend given={challenge.given} on.browse={game.browse(1)}/>
      }
    </div>
  </main>
}

view Toolbar(challenge: Challenge, level: Level?, game: sitting) {
  <div class="toolbar">
    if challenge.is_in_book {
      <h2>{challenge.title}</h2>
    } else {
      <hgroup>
        <h2>{challenge.title}</h2>
        if level is some(known) { <LevelBadge level={known}/> }
      </hgroup>
    }
    <UndoButtons
      can_undo={game.can_undo}
      can_redo={game.can_redo}
      on.undo={game.step_back()}
      on.redo={game.step_forward()}
    />
    <button
      class="ghost icon"
      aria-label="Start over"
      data-tip="Start over"
      disabled={game.is_untouched}
      on.click={game.start_over()}
    >
      <Icon name={icons.eraser}/>
    </button>
    <button
      class="ghost icon"
      aria-label="Copy the link"
      data-tip="Copy the link"
      on.click={sharing.copy_link(challenge.name, "The link is {link_to(challenge.name)}")}
    >
      <Icon name={icons.link}/>
    </button>
    <button disabled={game.is_solved} on.click={if game.hint is none { game.ask_for_hint() }}>
      <Icon name={icons.lightbulb}/>"Hint"
    </button>
  </div>
}
