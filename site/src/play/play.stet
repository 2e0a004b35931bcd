// The screen on which a puzzle is solved.
import icons { Icon }
import ../background { in_background }
import ../commands { puzzle_commands, undo_commands }
import ../drawing/lace { Lace, Spotlight }
import ../drawing/pinning { pinning_for }
import ../drawing/pins { Pins }
import ../drawing/stencil_editor { StencilEditor }
import ../keyboard { Press, Shortcuts }
import ../level_badge { LevelBadge }
import ../rules/challenge { Challenge }
import ../rules/clue { strips_of }
import ../rules/counting { Part }
import ../rules/level { Level, level_of }
import ../rules/stencils { Cell }
import ../screen_width
import ../sharing { link_to }
import ../undo_buttons { UndoButtons }
import ./hint_card { HintCard }
import ./legend { Legend }
import ./sitting { sitting }
import ./solved_card { SolvedCard }
import ./strip_card { StripCard }

pub view Play(challenge: Challenge) {
  live this_sitting = sitting(challenge)

  fn obey(press: Press) {
    match press.command {
      // A key that's held down would give the whole puzzle away.
      :hint => if not press.is_repeat { @this_sitting.ask_for_hint() }
      :undo => @this_sitting.step_back()
      :redo => @this_sitting.step_forward()
      :next_strip => @this_sitting.browse(1)
      :previous_strip => @this_sitting.browse(-1)
    }
  }

  <Shortcuts commands={undo_commands + puzzle_commands} on.press={obey(value)}/>
  <Bench challenge={challenge} sitting={@this_sitting}/>
}

view Bench(challenge: Challenge, sitting: sitting) {
  var pointed: Cell? = none
  var pointed_part: Part? = none
  var level: Level? = none

  live pinning = pinning_for(strips_of(challenge.puzzle.clues), screen_width.is_narrow)

  // A puzzle that has no next one needs its level, to offer another. A link opens without waiting
  // for it.
  task judge_level {
    run while challenge.next is none

    puzzle = challenge.puzzle
    @level = await in_background(() => level_of(puzzle))
  }

  task forget_part {
    restart on sitting.chosen

    @pointed_part = none
  }

  <main class="bench">
    <div class="picture">
      <Lace
        marks={sitting.marks}
        echo={if not sitting.is_solved { @pointed } else { none }}
        is_dyed={sitting.is_solved}
        frame={@pinning.frame}
      >
        <Pins
          clues={challenge.puzzle.clues}
          pinning={@pinning}
          marks={sitting.marks}
          lit={sitting.lit_strips}
          on.choose={sitting.choose(value)}
        />
        if @pointed_part is some(one) and sitting.chosen_clue is some(clue) {
          <Spotlight lit={clue.strip().tiles().filter(tile => one.holds(tile))}/>
        }
      </Lace>
    </div>
    <div class="tools">
      <Toolbar challenge={challenge} level={@level} sitting={sitting}/>
      <StencilEditor
        marks={sitting.marks}
        cycle={[:open, :kept, :cut]}
        locked={challenge.given}
        lit={sitting.lit_cells}
        on.move={sitting.mark(value.cell, value.mark)}
        on.point={@pointed = value}
      />
      if sitting.is_solved {
        <SolvedCard challenge={challenge} level={@level} hints={sitting.hints_taken}/>
      }
      if sitting.hint is some(hint) { <HintCard hint={hint} sitting={sitting}/> }
      if sitting.chosen_clue is some(clue) {
        <StripCard
          clue={clue}
          solution={challenge.puzzle.solution}
          sitting={sitting}
          on.point={@pointed_part = value}
        />
      } else if not sitting.is_solved {
        <Legend given={challenge.given} on.browse={sitting.browse(1)}/>
      }
    </div>
  </main>
}

view Toolbar(challenge: Challenge, level: Level?, sitting: sitting) {
  <div class="toolbar">
    if challenge.is_in_book {
      <h2>{challenge.title}</h2>
    } else {
      <hgroup>
        <h2>{challenge.title}</h2>
        if level is some(known) { <LevelBadge level={known}/> }
      </hgroup>
    }
    <UndoButtons
      can_undo={sitting.can_undo}
      can_redo={sitting.can_redo}
      on.undo={sitting.step_back()}
      on.redo={sitting.step_forward()}
    />
    <button
      class="ghost icon"
      aria-label="Start over"
      data-tip="Start over"
      disabled={sitting.is_untouched}
      on.click={sitting.start_over()}
    >
      <Icon name={icons.eraser}/>
    </button>
    <button
      class="ghost icon"
      aria-label="Copy the link"
      data-tip="Copy the link"
      on.click={sharing.copy_link(challenge.name, "The link is {link_to(challenge.name)}")}
    >
      <Icon name={icons.link}/>
    </button>
    <button
      disabled={sitting.is_solved}
      on.click={if sitting.hint is none { sitting.ask_for_hint() }}
    >
      <Icon name={icons.lightbulb}/>"Hint"
    </button>
  </div>
}
