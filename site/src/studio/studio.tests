import json
import random
import test_tabs { BrowserTab, css, open_tab, role, wait }
import ../rules/challenge { Challenge }
import ../rules/lace_code
import ../rules/level { level_of }
import ../rules/link { Link }
import ../rules/stencils { Stencils, stencils_from }
import ../steps { cell, enter, pin, six_pins, stencil }

with test_tabs

test "a design's lace and its size follow each click, and outlast a reload" {
  tab = open_tab("/?show=studio")
  for number in [2, 9] { tab.click(cell(number)) }
  tab.reload()
  expect tab.has_text(css("main"), "This lace has 8 × 7 × 6 = 336 pieces.")
  expect tab.count(css(".tile.sure")) == 336
}

test "a stencil's last cell can't be cut" {
  tab = open_tab("/?show=studio")
  for number in 0..9 { tab.click(cell(number)) }
  expect stencil(tab) == "........#"
  expect tab.is_visible("A stencil has to keep at least one cell.")
}

test "K and X keep and cut a cell, and a key that changes nothing isn't a step of Undo" {
  tab = open_tab("/?show=studio")
  tab.focus(cell(0))
  for (key, picture, can_undo) in [
    ("backspace", "#########", false),
    ("x", ".########", true),
    ("x", ".########", true),
    ("backspace", ".########", true),
    ("k", "#########", true),
    ("h", "#########", true),
    ("ctrl+z", ".########", true),
    ("ctrl+z", "#########", false),
  ] {
    tab.press(key)
    expect design_in(tab) == "{picture} .###.###. ##.##.#.#" and tab.is_enabled("Undo") == can_undo
    expect tab.count(css(".hint")) == 0
  }
}

test "a friend who opens the link gets a puzzle whose answer is the design" {
  tab = open_tab("/?show=studio")
  tab.click(cell(4))
  wait(1s)
  tab.click("Copy the link")
  link = tab.copied() else ""
  (start, query) = link.cut('?')
  expect start.starts_with("http")
  friend = open_tab("/?{query else ""}", browser: "phone")
  expect friend.count(css(".cell.open")) == 27
  enter(friend, "####.#### .###.###. ##.##.#.#")
  expect friend.is_visible("Solved")
}

// The page runs as JavaScript, and scrambling this lace takes a product that's over 2^53.
test "the page reads and writes the link to the lace with every cell kept" {
  tab = open_tab("/?play=lace-30e435d")
  enter(tab, "######### ######### #########")
  expect tab.is_visible("Solved")

  tab.click("Studio")
  for number in [9, 13, 17, 20, 23, 25] { tab.click(cell(number)) }
  wait(1s)
  tab.click("Copy the link")
  expect (tab.copied() else "").ends_with("?play=lace-30e435d")
}

test "a lace with a twin isn't offered as a puzzle, and the cells in doubt are outlined" {
  tab = open_tab("/?show=studio")
  wait(1s)
  expect tab.is_visible(css("a", text: "Play it"))
  for number in [23, 24, 25] { tab.click(cell(number)) }
  expect stencil(tab, first: 18) == "##.###.##"
  expect tab.is_visible("This lace has a twin") and not tab.is_visible("Play it")
  expect tab.count(css(".cell.lit")) == 4
  expect tab.count(css("#cell-20.lit, #cell-24.lit")) == 2
}

test "a link can't be made by hand for stencils that break the rules" {
  broken = stencils_from(each("######### ......... #########", "######### ######### ##.###.##"))
  expect open_tab("/?play={lace_code.encode(broken)}")
    .is_visible("That link doesn’t lead to a puzzle")
}

test "Shuffle cuts a new lace, and can be undone" {
  tab = open_tab("/?show=studio")
  tab.click("Shuffle")
  expect stencil(tab) != "#########"
  tab.click("Undo")
  expect stencil(tab) == "#########"
}

test "a double click on Shuffle doesn't lose a design" {
  tab = open_tab("/?show=studio")
  for number in 0..4 { tab.click(cell(number)) }
  tab.double_click("Shuffle")
  for _ in 0..2 { tab.click("Undo") }
  expect stencil(tab) == "....#####"
}

test "a shuffle can't be undone over another tab's work" {
  first = open_tab("/?show=studio")
  second = open_tab("/?show=studio")
  first.click("Shuffle")
  second.click(cell(0))
  expect first.is_disabled("Undo")
}

test "a saved design with an empty stencil gives way to the first design" {
  broken = stencils_from(
    each(
      "......... ......... .........",
      "......... ######### #########",
      "######### ......... #########",
      "######### ######### .........",
    )
  )
  tab = open_tab("/?show=studio")
  tab.store(:local, "design", "\{\"stencils\": {json.encode(broken)}}")

  // Without a reload, the page hears of it as another tab's save.
  if each(false, true) { tab.reload() }
  expect tab.is_visible("This lace has 9 × 6 × 6 = 324 pieces.")
  wait(1s)
  expect tab.is_visible(css("a", text: "Play it"))
}

test "a saved design with one cell in each stencil is loaded" {
  barest = stencils_from("..#...... .....#... .......#.")
  tab = open_tab("/?show=studio")
  tab.store(:local, "design", "\{\"stencils\": {json.encode(barest)}}")
  tab.reload()
  expect tab.is_visible("This lace has 1 × 1 × 1 = 1 piece.")
}

type Action = click | shuffle | undo | redo | look_away | change_tabs

fn design_in(tab: BrowserTab) -> Text { [0, 9, 18].map(at => stencil(tab, first: at)).join(" ") }

test "Undo and Redo reach each design that a tab has shown since another tab changed it" {
  set_time_limit(120s)
  var rng = random.new(each(1, 2))
  uses_keys = each(false, true)
  tabs = [open_tab("/?show=studio"), open_tab("/?show=studio")]

  // The designs that the last tab to make a change has shown, and where it is among them.
  var trail: List<Text> = [design_in(tabs[0])]
  var at = 0, author = 0, side = 0
  for _ in 0..40 {
    tab = tabs[side]
    action = Action.all[rng.below(Action.all.size)]
    match action {
      :click | :shuffle => {
        tab.click(if action == :click { cell(rng.below(27)) } else { "Shuffle" })
        earlier = trail[if side == author { 0 } else { at }..at + 1]
        trail = earlier + [design_in(tab)]
        at = trail.size - 1
        author = side
      }
      :undo => {
        can_undo = side == author and at > 0
        if uses_keys { tab.press("ctrl+z") } else if can_undo { tab.click("Undo") }
        if can_undo { at -= 1 }
      }
      :redo => {
        can_redo = side == author and at < trail.size - 1
        if uses_keys { tab.press("ctrl+shift+z") } else if can_redo { tab.click("Redo") }
        if can_redo { at += 1 }
      }
      :look_away => {
        tab.click("Pattern book")
        wait(1m)
        tab.click("Studio")
      }
      :change_tabs => side = 1 - side
    }

    for number, shown in tabs {
      expect design_in(shown) == trail[at]
      expect shown.is_disabled("Undo") == (number != author or at == 0)
      expect shown.is_disabled("Redo") == (number != author or at == trail.size - 1)
    }
  }
}

const warning = "This puzzle has one answer, but takes trial and error."

fn save_design(tab: BrowserTab, picture: Str) {
  tab.store(:local, "design", "\{\"stencils\": {json.encode(stencils_from(picture))}}")
}

// The link that's offered, if any, and whether there's a warning.
fn offer(tab: BrowserTab) -> (Text?, Bool) {
  play = css("a", text: "Play it")
  link = if tab.count(play) > 0 { tab.attribute(play, "href") } else { none }
  can_copy = tab.is_visible("Copy the link") and not tab.is_disabled("Copy the link")
  expect can_copy == (link is not none)
  (link, tab.is_visible(warning))
}

test "the warning follows the design, and no link is offered until it's been judged" {
  tab = open_tab("/?show=studio")
  save_design(tab, "..##..##. ######..# .#.######")
  wait(1s)
  expect offer(tab) == (some("?play=lace-5788be4"), true)
  tab.click(cell(0))
  expect offer(tab) == (none, false)
  wait(1s)
  expect offer(tab) == (some("?play=lace-26a4887"), false)
  tab.click("Undo")
  expect offer(tab) == (none, false) and tab.is_visible("Checking…")
  wait(1s)
  expect offer(tab) == (some("?play=lace-5788be4"), true) and not tab.is_visible("Checking…")
}

test "only a design that takes trial and error has the warning" {
  (picture, has_link, has_warning) = each(
    ("#........ #........ #........", true, false),
    ("#........ ..#...... ..#......", true, true),
    ("######### ######### ##.###.##", false, false),
  )
  tab = open_tab("/?show=studio")
  wait(1s)
  expect offer(tab) == (some("?play=lace-50a9d5d"), false)

  // A warning mustn't be left over from the design before.
  for shown in ["..##..##. ######..# .#.######", picture] {
    save_design(tab, shown)
    wait(1s)
  }

  (link, is_warned) = offer(tab)
  expect (link is not none) == has_link and is_warned == has_warning
  expect tab.is_visible("This lace has a twin") != has_link
}

test "two tabs that change a design while it's being judged never show another's verdict" {
  set_time_limit(120s)
  var rng = random.new(1)
  tabs = [open_tab("/?show=studio"), open_tab("/?show=studio")]
  save_design(tabs[0], "..##..##. ######..# .#.######")
  var last_judged: Text? = none
  for turn in 0..20 {
    tabs[rng.below(2)].click(cell(0))
    is_hard = turn % 2 == 1
    link: Text = if is_hard { "?play=lace-5788be4" } else { "?play=lace-26a4887" }

    // In a test, a worker takes 10 ms.
    pause = [0ms, 6ms, 1s][rng.below(3)]
    wait(pause)
    if pause == 1s { last_judged = link }
    for tab in tabs {
      expect offer(tab) == if last_judged == link { (some(link), is_hard) } else { (none, false) }
    }
  }
}

test "a design's level is beside its link, which stays plain" {
  tab = open_tab("/?show=studio")
  for (picture, name, level) in [
    ("#.#.##.## ##.#####. #.######.", "lace-4eaa43f", "Tricky"),
    ("######### ######### #########", "lace-30e435d", "Gentle"),
    ("..##..##. ######..# .#.######", "lace-5788be4", "Trial and error"),
  ] {
    save_design(tab, picture)
    expect tab.count(css(".level")) == 0
    wait(1s)
    expect tab.texts(css(".level")) == [level] and offer(tab).0 == "?play={name}"
  }
}

const too_few = "Other stencils fit your pins too, so there’s no link. Put on more pins."

// Saves the lace and the pins of a link, as another tab might.
fn save_pinned(tab: BrowserTab, name: Str) {
  Link { stencils, pins } = Link.read(name) else panic("it's well formed")
  text = "\{\"stencils\": {json.encode(stencils)}, \"chosen\": {json.encode(pins)}}"
  tab.store(:local, "design", text)
}

test "the link, the level and the warning are for the designer's pins, and wait for them" {
  tab = open_tab("/?show=studio")
  for (name, level) in [
    ("lace-4eaa43f-A3-A14-A22-B12-B15-B27-C2-C5-C7-C10", "Trial and error"),
    (six_pins, "Fiendish"),
  ] {
    save_pinned(tab, name)
    expect offer(tab) == (none, false) and tab.count(css(".level")) == 0
    wait(1s)
    expect offer(tab) == (some("?play={name}"), level == "Trial and error")
    expect tab.texts(css(".level")) == [level] and not tab.is_visible(too_few)
    tab.click("Copy the link")
    expect (tab.copied() else "").ends_with("?play={name}")
  }
}

test "four full strips get a link with no warning" {
  tab = open_tab("/?show=studio")
  save_pinned(tab, "lace-30e435d-A18-A27-B27-C27")
  expect_offer(tab, "lace-30e435d-A18-A27-B27-C27", "Fiendish")
}

test "pins that other stencils also fit get no link and no level, and nor do no pins at all" {
  tab = open_tab("/?show=studio")
  save_pinned(tab, each("lace-4eaa43f-A6-B9-C2-C4-C16", "lace-4eaa43f"))
  wait(1s)
  expect offer(tab) == (none, false) and tab.count(css(".level")) == 0
  expect tab.is_visible(too_few) and not tab.is_visible("Checking…")
}

const plain = "lace-4eaa43f"
const eleven = "A3 A6 A14 A22 B12 B15 B27 C2 C5 C7 C10"
const ten = "A6 A14 A22 B12 B15 B27 C2 C5 C7 C10"

// Opens the studio at that lace, with its pins showing.
fn open_pins() -> BrowserTab {
  tab = open_tab("/?show=studio")
  save_design(tab, "#.#.##.## ##.#####. #.######.")
  tab.click("Choose the pins")
  wait(1s)
  tab
}

// Checks that just these pins are bright, and that a screen reader is told the same.
fn expect_bright(tab: BrowserTab, pins: Str) {
  names = pins.words().list()
  expect tab.count(css(".pin.on")) == names.size
  expect tab.count(css(".pin.off[aria-checked=false]")) == 81 - names.size
  if names.is_empty() { return }
  selector = names.map(name => ".on[data-strip={name}][aria-checked=true]").join(", ")
  expect tab.count(css(selector)) == names.size
}

fn expect_offer(tab: BrowserTab, name: Str, level: Str) {
  wait(1s)
  expect offer(tab) == (some("?play={name}"), level == "Trial and error")
  expect tab.texts(css(".level")) == [level]
}

fn bright_counts(tab: BrowserTab) -> Text { tab.texts(css(".pin.on")).join(" ") }

fn expect_untouched(tab: BrowserTab) {
  expect_offer(tab, plain, "Tricky")
  expect_bright(tab, eleven)
  expect bright_counts(tab) == "4 8 4 20 4 4 24 2 6 6 9" and tab.texts(pin("B9")) == ["12"]
  expect design_in(tab) == "#.#.##.## ##.#####. #.######."
  expect tab.is_visible("The page chooses the pins until you change one.")
  expect not tab.is_visible("Let the page choose")
}

test "Choose the pins shows the plain link's among all 81, and hides them again" {
  tab = open_pins()
  expect_untouched(tab)
  expect tab.attribute("Choose the pins", "aria-pressed") == "true"
  tab.click("Choose the pins")
  expect tab.count(css(".pin")) == 0 and tab.is_disabled("Undo")
  expect_offer(tab, plain, "Tricky")
}

test "a changed pin makes the link name them all, even when they're the plain link's again" {
  set_time_limit(120s)
  tab = open_pins()
  tab.click(pin("A3"))
  expect_bright(tab, ten)
  expect_offer(tab, "lace-4eaa43f-A6-A14-A22-B12-B15-B27-C2-C5-C7-C10", "Fiendish")
  tab.click("Play it")
  wait(1s)
  expect tab.texts(css("h2, .level")) == ["A hidden lace", "Fiendish"]
  expect tab.count(css(".pin")) == 10
  for name in ten.words() { expect tab.is_visible(pin(name)) }
  tab.back()
  tab.click(pin("A3"))
  expect_offer(tab, "lace-4eaa43f-A3-A6-A14-A22-B12-B15-B27-C2-C5-C7-C10", "Tricky")
  expect tab.is_visible("You’ve chosen 11 pins.")
}

test "the keyboard changes a pin, and each change is one step of Undo" {
  set_time_limit(120s)
  tab = open_pins()
  without_a6 = "lace-4eaa43f-A3-A14-A22-B12-B15-B27-C2-C5-C7-C10"
  tab.click(pin("A6"))
  expect_offer(tab, without_a6, "Trial and error")
  tab.press_in(css("[data-strip=B9]"), each("enter", "space"))
  expect_offer(tab, "lace-4eaa43f-A3-A14-A22-B9-B12-B15-B27-C2-C5-C7-C10", "Fiendish")
  tab.click("Undo")
  expect_bright(tab, "A3 A14 A22 B12 B15 B27 C2 C5 C7 C10")
  expect_offer(tab, without_a6, "Trial and error")
  tab.click("Undo")
  expect_untouched(tab)
}

test "Ctrl+Z and Ctrl+Shift+Z undo and redo, except while How to play is open" {
  set_time_limit(120s)
  tab = open_pins()
  pins = ten.replace(" ", "-")
  for step in [pin("A3"), cell(8)] { tab.click(step) }
  expect_offer(tab, "lace-32e013f-{pins}", "Fiendish")
  tab.press("ctrl+z")
  expect_offer(tab, "{plain}-{pins}", "Fiendish")
  tab.press("ctrl+z")
  expect_untouched(tab)
  tab.press("ctrl+shift+z")
  expect_offer(tab, "{plain}-{pins}", "Fiendish")

  tab.click("How to play")
  for key in ["ctrl+z", "ctrl+shift+z"] {
    tab.press(key)
    expect tab.count(css(".pin.on")) == 10 and tab.count(css("#cell-8.kept")) == 1
  }

  tab.click("Close")
  tab.press("ctrl+z")
  expect_untouched(tab)
}

test "the designer's pins stay on their strips through a cut, a reload and Shuffle" {
  set_time_limit(120s)
  tab = open_pins()
  tab.click(pin("A3"))
  tab.click(cell(8))
  expect_bright(tab, ten)
  expect bright_counts(tab) == "8 4 18 4 4 24 2 6 6 9"
  name = "lace-32e013f-A6-A14-A22-B12-B15-B27-C2-C5-C7-C10"
  expect_offer(tab, name, "Fiendish")
  tab.reload()
  expect tab.is_visible("You’ve chosen 10 pins.") and tab.count(css(".pin")) == 0
  expect_offer(tab, name, "Fiendish")
  for step in ["Shuffle", "Choose the pins"] { tab.click(step) }
  expect design_in(tab) != "#.#.##.#. ##.#####. #.######."
  expect_bright(tab, ten)
}

test "a design from an older save has its plain link, which outlasts a change of its pins" {
  set_time_limit(120s)
  tab = open_tab("/?show=studio")
  tab.store(:local, "design", `{"stencils":[true` + ",true".repeat(26) + "]}")
  tab.reload()
  tab.click("Choose the pins")
  expect_offer(tab, "lace-30e435d", "Gentle")
  expect_bright(tab, "A3 A7 A16 A22 B2 C8 C10")
  tab.click(pin("A3"))
  expect_offer(tab, "lace-30e435d-A7-A16-A22-B2-C8-C10", "Tricky")
  tab.visit("/?play=lace-30e435d")
  expect tab.texts(css("h2")) == ["A handmade lace"] and tab.count(css(".pin")) == 7
}

test "a pin that's clicked before the page's are known changes those of the new lace" {
  tab = open_pins()
  save_design(tab, "######### ######### #########")
  expect tab.count(css(".pin.undecided")) == 81 and tab.count(css("[aria-checked]")) == 0
  tab.click(pin("A3"))
  expect_bright(tab, "A7 A16 A22 B2 C8 C10")
}

test "a lace with a twin has no pins of the page's, and keeps the designer's" {
  tab = open_pins()
  save_design(tab, "######### ######### ##.###.##")
  expect_bright(tab, "")
  tab.click(pin("B9"))
  wait(1s)
  expect_bright(tab, "B9")
  expect tab.is_visible("You’ve chosen 1 pin.") and tab.is_visible("This lace has a twin")
  expect offer(tab) == (none, false)
}

test "a pin in the studio shows its name while it's pointed at or focused" {
  tab = open_pins()
  names = css(".pin-name")
  expect tab.texts(names).is_empty()
  tab.hover(pin("B9"))
  expect tab.texts(names) == ["B9"]
  tab.focus(css("[data-strip=C10]"))
  tab.hover(css("h2"))
  expect tab.texts(names) == ["C10"]
  expect tab.is_visible(role(:switch, "Strip C10 has 9"))
}

test "Tab stops once at each side's pins, and the arrows move along it" {
  set_time_limit(120s)
  tab = open_pins()
  tab.focus("How to play")
  for (key, name) in [
    ("tab", "A1"), ("up", "A1"), ("down", "A2"), ("right", "A3"), ("space", "A3"),
    ("tab", "B1"), ("up", "B2"), ("right", "B3"), ("down", "B2"), ("enter", "B2"),
    ("tab", "C1"), ("end", "C27"), ("right", "C27"), ("left", "C26"),
    ("shift+tab", "B2"), ("home", "B1"), ("shift+tab", "A3"),
  ] {
    tab.press(key)
    expect tab.is_focused(css("[data-strip={name}]")) and tab.texts(css(".pin-name")) == [name]
  }

  expect_bright(tab, "B2 {ten}")
}

test "Let the page choose makes the link plain again, as one step of Undo" {
  set_time_limit(120s)
  tab = open_pins()
  tab.click(pin("A3"))
  tab.click("Let the page choose")
  expect_untouched(tab)
  expect tab.is_focused("Choose the pins")
  tab.click("Undo")
  expect_bright(tab, ten)
  expect_offer(tab, "lace-4eaa43f-A6-A14-A22-B12-B15-B27-C2-C5-C7-C10", "Fiendish")
  tab.click("Redo")
  expect_offer(tab, plain, "Tricky")
}

test "the last pin can be taken off, and the page can be left to choose while the pins are hidden" {
  tab = open_pins()
  save_pinned(tab, "{plain}-B9")
  for step in [pin("B9"), "Choose the pins"] { tab.click(step) }
  tab.reload()
  wait(1s)
  expect tab.is_visible("You’ve chosen 0 pins.") and offer(tab) == (none, false)
  tab.click("Let the page choose")
  expect_offer(tab, plain, "Tricky")
}

type PinAction = cut | switch | give_up | undo | redo | change_tabs

// A slow model of the studio. It has no pins of its own while the page chooses.
data Model { stencils: Stencils, own: List<Text>? = none }

fn Model.link(self) -> Text {
  var name = lace_code.encode(@stencils)
  for strip in strips {
    if @own is some(own) and own.has(strip.name()) { name.add("-{strip.name()}") }
  }

  name
}

fn Model.pins(self) -> List<Text> {
  if @own is some(own) { return own }
  (Challenge.named(@link()) else panic("it has no twin")).puzzle.clues.map(clue => clue.name())
}

test "cuts and pins are undone in order, and two tabs only ever offer what they show" {
  set_time_limit(240s)
  var rng = random.new(each(1, 2))
  tabs = [open_pins(), open_pins()]
  var trail: List<Model> = [Model { stencils: stencils_from("#.#.##.## ##.#####. #.######.") }]
  var at = 0, author = 0, side = 0
  for _ in 0..24 {
    tab = tabs[side]
    var model = copy trail[at]
    match if rng.below(4) == 0 { PinAction.switch } else { PinAction.all[rng.below(6)] } {
      :cut => {
        tab.click(cell(8))
        model.stencils[8] = not model.stencils[8]
      }
      :switch => {
        name = ["A3", "A6", "A22", "B27"][rng.below(4)]
        tab.press_in(css("[data-strip={name}]"), "space")
        pins = model.pins()
        model.own = if pins.has(name) { pins.filter(it => it != name) } else { pins + [name] }
      }
      :give_up => if model.own is not none {
        tab.click("Let the page choose")
        model.own = none
      }
      :undo => if side == author and at > 0 {
        tab.click("Undo")
        at -= 1
        model = trail[at]
      }
      :redo => if side == author and at < trail.size - 1 {
        tab.click("Redo")
        at += 1
        model = trail[at]
      }
      :change_tabs => side = 1 - side
    }

    if model != trail[at] {
      earlier = trail[if side == author { 0 } else { at }..at + 1]
      trail = earlier + [model]
      at = trail.size - 1
      author = side
    }

    // In a test, a worker takes 10 ms.
    pause = [0ms, 6ms, 1s][rng.below(3)]
    wait(pause)
    level = Challenge.named(model.link()).map(opened => level_of(opened.puzzle))
    link: Text? = if level is none { none } else { "?play={model.link()}" }
    for number, shown in tabs {
      expect stencil(shown) == if model.stencils[8] { "#.#.##.##" } else { "#.#.##.#." }
      expect shown.is_disabled("Undo") == (number != author or at == 0)
      expect shown.is_disabled("Redo") == (number != author or at == trail.size - 1)
      expect shown.is_visible("Let the page choose") == (model.own is not none)
      if pause != 1s and shown.is_visible("Checking…") {
        expect offer(shown) == (none, false)
        continue
      }

      expect_bright(shown, model.pins().join(" "))
      expect offer(shown) == (link, level == :trial_and_error)
      expect shown.texts(css(".level")).join("") == (level?.label else "")
    }
  }
}

test "a cut that lets other stencils fit the designer's pins takes the link away, and not the pins" {
  tab = open_pins()
  save_pinned(tab, six_pins)
  tab.click(cell(0))
  wait(1s)
  expect offer(tab) == (none, false) and tab.is_visible(too_few)
  expect_bright(tab, "A6 B9 C2 C4 C16 C19")
  tab.click("Undo")
  expect_offer(tab, six_pins, "Fiendish")
}

test "all 81 pins are on the screen, and clear of the tools" {
  set_time_limit(120s)
  tab = open_pins()
  for width in [1280, 900, 390] {
    tab.resize(width, 800)
    (above, beside) = (tab.bounding_box(css(".toolbar")), tab.bounding_box(css(".stencils")))
    heads = tab.bounding_boxes(css(".pin circle"))
    expect heads.size == 81 and not tab.overflows_horizontally(css("html"))
    for head in heads {
      expect head.x >= 0.0 and not head.overlaps(above) and not head.overlaps(beside)
    }
  }
}
