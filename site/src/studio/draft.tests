import random
import test_tabs { BrowserTab, css, open_tab, wait }
import ../rules/challenge { Challenge }
import ../rules/grid { strips }
import ../rules/lace_code
import ../rules/level { level_of }
import ../rules/stencils { Stencils, stencils_from }
import ../steps { all_stencils, cell, pin, pin_head, stencil }
import ./studio_steps { expect_bright, expect_offer, offer, open_pins, save_design }

with test_tabs

// What Undo and Redo can reach: all that the last tab to make a change has shown, and where it is
// among them. Tabs are known by their numbers.
data Trail<T> { steps: List<T>, at: Int = 0, author: Int = 0 }

fn Trail.now<T: Copy>(self) -> T { @steps[@at] }

fn Trail.add<T: Copy>(edit self, side: Int, take step: T) {
  @steps.truncate(@at + 1)
  if side != @author { @steps.remove_range(0, @at) }
  @steps.push(step)
  @at = @steps.size - 1
  @author = side
}

fn Trail.can_undo(self, side: Int) -> Bool { side == @author and @at > 0 }

fn Trail.can_redo(self, side: Int) -> Bool { side == @author and @at < @steps.size - 1 }

fn Trail.expect_buttons(self, tabs: [BrowserTab]) {
  for side, tab in tabs {
    expect tab.is_enabled("Undo") == @can_undo(side) and tab.is_enabled("Redo") == @can_redo(side)
  }
}

type Action = click | shuffle | undo | redo | look_away | change_tabs

type PinAction = cut | switch | give_up | undo | redo | change_tabs

// A slow model of the studio. It has no pins of its own while the page chooses.
data Model { stencils: Stencils, own: List<Text>? = none }

fn Model.link(self) -> Text {
  var name = lace_code.encode(@stencils)
  for strip in strips {
    if @own is some(own) and own.has(strip.name()) { name.add("-{strip.name()}") }
  }

  name
}

fn Model.pins(self) -> List<Text> {
  if @own is some(own) { return own }
  (Challenge.named(@link()) else panic("it has no twin")).puzzle.clues.map(clue => clue.name())
}

test "a saved design with one cell in each stencil is loaded" {
  tab = open_tab("/?show=studio")
  save_design(tab, "..#...... .....#... .......#.")
  tab.reload()
  expect tab.is_visible("This lace has 1 × 1 × 1 = 1 piece.")
}

test "a saved design with an empty stencil gives way to the first design" {
  broken = each(
    "......... ......... .........",
    "......... ######### #########",
    "######### ......... #########",
    "######### ######### .........",
  )
  tab = open_tab("/?show=studio")
  save_design(tab, broken)

  // Without a reload, the page hears of it as another tab's save.
  if each(false, true) { tab.reload() }
  expect tab.is_visible("This lace has 9 × 6 × 6 = 324 pieces.")
  expect_offer(tab, "lace-50a9d5d", "Fiendish")
}

test "a design from an older save has its plain link, which outlasts a change of its pins" {
  set_time_limit(120s)
  tab = open_tab("/?show=studio")
  tab.store(:local, "design", `{"stencils":[true` + ",true".repeat(26) + "]}")
  tab.reload()
  tab.click("Choose the pins")
  expect_offer(tab, "lace-30e435d", "Gentle")
  expect_bright(tab, "A3 A7 A16 A22 B2 C8 C10")
  tab.click(pin("A3"))
  expect_offer(tab, "lace-30e435d-A7-A16-A22-B2-C8-C10", "Tricky")
  tab.visit("/?play=lace-30e435d")
  expect tab.texts(css("h2")) == ["A handmade lace"] and tab.count(css(".pin")) == 7
}

test "Shuffle cuts a new lace, and can be undone" {
  tab = open_tab("/?show=studio")
  tab.click("Shuffle")
  expect stencil(tab) != "#########"
  tab.click("Undo")
  expect stencil(tab) == "#########"
}

test "a double click on Shuffle doesn't lose a design" {
  tab = open_tab("/?show=studio")
  for number in 0..4 { tab.click(cell(number)) }
  tab.double_click("Shuffle")
  for _ in 0..2 { tab.click("Undo") }
  expect stencil(tab) == "....#####"
}

test "a shuffle can't be undone over another tab's work" {
  first = open_tab("/?show=studio")
  second = open_tab("/?show=studio")
  first.click("Shuffle")
  second.click(cell(0))
  expect first.is_disabled("Undo")
}

test "Undo and Redo reach each design that a tab has shown since another tab changed it" {
  set_time_limit(120s)
  var rng = random.new(each(1, 2))
  uses_keys = each(false, true)
  tabs = [open_tab("/?show=studio"), open_tab("/?show=studio")]
  var trail = Trail<Text> { steps: [all_stencils(tabs[0])] }
  var side = 0
  for _ in 0..40 {
    tab = tabs[side]
    action = Action.all[rng.below(Action.all.size)]
    match action {
      :click | :shuffle => {
        tab.click(if action == :click { cell(rng.below(27)) } else { "Shuffle" })
        trail.add(side, all_stencils(tab))
      }
      :undo => {
        if uses_keys { tab.press("ctrl+z") } else if trail.can_undo(side) { tab.click("Undo") }
        if trail.can_undo(side) { trail.at -= 1 }
      }
      :redo => {
        if uses_keys {
          tab.press("ctrl+shift+z")
        } else if trail.can_redo(side) {
          tab.click("Redo")
        }

        if trail.can_redo(side) { trail.at += 1 }
      }
      :look_away => {
        tab.click("Pattern book")
        wait(1m)
        tab.click("Studio")
      }
      :change_tabs => side = 1 - side
    }

    trail.expect_buttons(tabs)
    for shown in tabs { expect all_stencils(shown) == trail.now() }
  }
}

test "cuts and pins are undone in order, and two tabs only ever offer what they show" {
  set_time_limit(240s)
  var rng = random.new(each(1, 2))
  tabs = [open_pins(), open_pins()]
  first = Model { stencils: stencils_from("#.#.##.## ##.#####. #.######.") }
  var trail = Trail<Model> { steps: [first] }
  var side = 0
  for _ in 0..24 {
    tab = tabs[side]
    var model = trail.now()
    match if rng.below(4) == 0 { PinAction.switch } else { PinAction.all[rng.below(6)] } {
      :cut => {
        tab.click(cell(8))
        model.stencils[8] = not model.stencils[8]
      }
      :switch => {
        name = ["A3", "A6", "A22", "B27"][rng.below(4)]
        tab.press_in(pin_head(name), "space")
        pins = model.pins()
        model.own = if pins.has(name) { pins.filter(it => it != name) } else { pins + [name] }
      }
      :give_up => if model.own is not none {
        tab.click("Let the page choose")
        model.own = none
      }
      :undo => if trail.can_undo(side) {
        tab.click("Undo")
        trail.at -= 1
        model = trail.now()
      }
      :redo => if trail.can_redo(side) {
        tab.click("Redo")
        trail.at += 1
        model = trail.now()
      }
      :change_tabs => side = 1 - side
    }

    if model != trail.now() { trail.add(side, model) }

    // In a test, a worker takes 10 ms.
    pause = [0ms, 6ms, 1s][rng.below(3)]
    wait(pause)
    level = Challenge.named(model.link()).map(opened => level_of(opened.puzzle))
    link: Text? = if level is none { none } else { "?play={model.link()}" }
    trail.expect_buttons(tabs)
    for shown in tabs {
      expect stencil(shown) == if model.stencils[8] { "#.#.##.##" } else { "#.#.##.#." }
      expect shown.is_visible("Let the page choose") == (model.own is not none)
      if pause != 1s and shown.is_visible("Checking…") {
        expect offer(shown) == (none, false)
        continue
      }

      expect_bright(shown, model.pins().join(" "))
      expect offer(shown) == (link, level == :trial_and_error)
      expect shown.texts(css(".level")).join("") == (level?.label else "")
    }
  }
}
