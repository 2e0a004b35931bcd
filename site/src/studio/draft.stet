// The design that's being worked on, which the browser keeps and every tab shares, and all that the
// designer can do to it.
import random
import storage
import extra/undo
import ../rules/design { Design }
import ../rules/generator { random_stencils }
import ../rules/grid { Strip }
import ../rules/puzzle { find_twin }
import ../rules/stencils { Cell, stencils_from }

const first_design =
  Design.of(stencils_from("######### .###.###. ##.##.#.#")) else panic("no stencil is empty")

var history = undo.History<Design>.new()

// Undo mustn't erase another tab's work.
live saved = storage.slot("design", first_design, on.outside_change: @history.clear())

pub live design = @saved.value
pub live stencils = @design.stencils
pub live own_pins = @design.own_pins()
pub live twin = find_twin(@stencils)
pub live can_undo = @history.can_undo()
pub live can_redo = @history.can_redo()

fn change_to(changed: Design) {
  if changed == @design { return }
  @history.record(@design)
  @saved.set(changed)
}

pub fn step_back() {
  var changed = copy @design
  if @history.undo(edit changed) { @saved.set(changed) }
}

pub fn step_forward() {
  var changed = copy @design
  if @history.redo(edit changed) { @saved.set(changed) }
}

// Returns false if that would cut a stencil's last cell.
pub fn set_cell(cell: Cell, is_kept: Bool) -> Bool {
  change_to(@design.with_cell(cell, is_kept) else return false)
  true
}

pub fn shuffle() {
  var rng = random.new(Random.bytes(8).load_le64(0))
  shuffled = random_stencils(edit rng)
  change_to(@design.with_stencils(shuffled) else panic("a shuffle cuts only a few cells"))
}

// `pins` are those that the design has now, whoever chose them.
pub fn switch_pin(strip: Strip, pins: [Strip]) { change_to(@design.with_pin_switched(strip, pins)) }

pub fn give_up_pins() { change_to(@design.without_own_pins()) }
