// The state of one sitting at one puzzle, and all that the player can do to it.
import extra/undo
import ../progress
import ../rules/challenge { Challenge }
import ../rules/clue { strips_of }
import ../rules/grid { Strip }
import ../rules/hints { Hint, hint_for }
import ../rules/marks { Bounds, Mark, Marks, blank, mark_for }
import ../rules/stencils { Cell }
import ../rules/tally

pub helper sitting(challenge: Challenge) {
  pub var chosen: Strip? = none
  pub var hint: Hint? = none
  pub var is_explained = false
  var history = undo.History<Marks>.new()

  live record = progress.record_of(challenge.name)
  pub live marks = challenge.with_givens(@record.marks else blank)
  pub live hints_taken = @record.hints_taken(challenge.puzzle)
  pub live chosen_clue = challenge.puzzle.clues.first_where(clue => clue.strip() == @chosen)

  live hinted_strips = @hint.map(shown => strips_of(shown.clues())) else []

  pub live lit_strips =
    strips_of(challenge.puzzle.clues).filter(strip => strip == @chosen or @hinted_strips.has(strip))

  // The cell that a hint is about, or else those on which the chosen strip still depends.
  pub live lit_cells: List<Cell> = if @hint is some(shown) and @is_explained {
    [shown.cell]
  } else {
    @chosen_clue.map(clue => clue.open_cells(Bounds(@marks))) else []
  }

  pub live is_solved = tally.is_solved(challenge.puzzle, @marks)
  pub live is_untouched = @marks == challenge.first_marks()
  pub live can_undo = @history.can_undo()
  pub live can_redo = @history.can_redo()

  // The marks as this tab left them, so that it can tell when another tab has changed them.
  var known_marks = @marks

  // Undo mustn't erase another tab's work, and a hint mustn't outlive the marks that it's about.
  task follow_other_tabs {
    restart on @marks

    if @marks == @known_marks { return }
    @known_marks = @marks
    @history.clear()
    close_hint()
  }

  fn set_marks(changed: Marks) {
    found = if tally.is_solved(challenge.puzzle, changed) {
      some(challenge.puzzle.solution)
    } else {
      none
    }

    @known_marks = changed
    progress.change(challenge.name, (edit it) => {
      it.marks = changed
      if found is not none { it.found = found }
    })

    close_hint()
    if @is_solved { @chosen = none }
  }

  fn move_to(changed: Marks) {
    if changed == @marks { return }
    @history.record(@marks)
    set_marks(changed)
  }

  pub fn mark(cell: Cell, with_mark: Mark) {
    if challenge.is_given(cell) or @is_solved { return }
    var changed = copy @marks
    changed[cell] = with_mark
    move_to(changed)
  }

  pub fn start_over() { move_to(challenge.first_marks()) }

  pub fn step_back() {
    var changed = copy @marks
    if @history.undo(edit changed) { set_marks(changed) }
  }

  pub fn step_forward() {
    var changed = copy @marks
    if @history.redo(edit changed) { set_marks(changed) }
  }

  // The first call says where to look, the second explains, and the third makes the mark.
  pub fn ask_for_hint() {
    if @hint is some(shown) {
      if @is_explained { mark(shown.cell, mark_for(shown.is_kept)) } else { @is_explained = true }
      return
    }

    found = hint_for(challenge.puzzle, @marks) else return
    if found.clues().last() is some(clue) { @chosen = clue.strip() }
    @hint = found
    asked_from = @marks
    progress.change(challenge.name, (edit it) => it.count_hint(asked_from))
  }

  pub fn close_hint() {
    @hint = none
    @is_explained = false
  }

  pub fn is_split(strip: Strip) -> Bool { @record.splits.has(strip.name()) }

  pub fn split(strip: Strip) {
    if is_split(strip) { return }
    progress.change(challenge.name, (edit it) => it.splits.push(strip.name()))
  }

  // Goes forward or back through the strips. If none is chosen, it starts at the first.
  pub fn browse(steps: Int) {
    clues = challenge.puzzle.clues
    at = clues.find_where(clue => clue.strip() == @chosen) else -steps
    @chosen = clues[(at + steps).floor_mod(clues.size)].strip()
  }

  // Choosing a strip again puts it away.
  pub fn choose(strip: Strip) {
    @chosen = if @chosen == strip { none } else { strip }
  }
}
