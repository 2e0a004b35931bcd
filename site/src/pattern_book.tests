import json
import test_tabs { BrowserTab, css, open_tab, wait }
import ./progress { Record, save_progress }
import ./rules/grid
import ./rules/link { Link }
import ./rules/marks { blank }
import ./rules/stencils { stencils_from }
import ./steps { cell, enter, six_pins, tiles_in }

with test_tabs

const when_empty = "Any dealt or handmade puzzle that you begin or solve will be kept here."
const hard_lace = "..##..##. ######..# .#.######"

// Each of the last section's puzzles, with its level, its state and whether it shows a lace.
fn last_section(tab: BrowserTab) -> List<Text> {
  wait(10s)
  expect tab.texts(css("section:last-child h3")) == ["Beyond the book"]
  count = tab.count(css(".beyond li"))
  expect tab.is_visible(when_empty) == (count == 0)
  List.filled_by(count, at => {
    link = ".beyond li:nth-child({at + 1}) a"
    href = tab.attribute(css(link), "href") else ""
    state = tab.attribute(css(link), "data-state") else ""
    expect tab.has_text(css("{link} small"), state)
    lace = if tab.count(css("{link} .keepsake")) > 0 { " with lace" } else { "" }
    "{href.replace("?play=", "")} {tab.texts(css("{link} .level"))[0]} {state}{lace}"
  })
}

// These three write out a save in the form that it had before the last section was added.
const one_mark = `{"marks":["kept"` + `,"open"`.repeat(26) + "]}"

fn found_record(picture: Str) -> Text { `{"found":` + json.encode(stencils_from(picture)) + "}" }

fn save_as_older_version(tab: BrowserTab, records: [(Text, Text)]) {
  fields = records.map(((name, record)) => "\"{name}\":{record}").join(",")
  tab.store(:local, "progress", `{"records":{` + fields + `},"latest":"lace-30e435d"}`)
}

test "the last section lists begun puzzles and then found ones, latest first" {
  set_time_limit(120s)
  shelf = open_tab("/?show=book")
  expect last_section(shelf).is_empty()
  tab = open_tab("/?play={six_pins}")
  tab.click(cell(0))
  tab.visit("/?play=lace-30e435d")
  tab.click(cell(0))
  tab.visit("/?play=lace-5788be4")
  enter(tab, hard_lace)
  tab.visit("/?play=lace-3c72b51-A3-A8-A10-B2-B11-B14-B19-C2-C6-C19-C27")
  tab.click("Pattern book")
  expect tab.is_visible("0 of 39 laces found")
  (full, six) = ("lace-30e435d Gentle begun", "{six_pins} Fiendish begun")
  hard = "lace-5788be4 Trial and error found with lace"
  expect last_section(tab) == [full, six, hard]
  expect [1, 2].sum(path => tiles_in(tab, ".beyond .keepsake path:nth-child({path})")) == 4 * 7 * 7

  // A hint changes no marks.
  tab.click("lace-4eaa43f, Fiendish, begun")
  tab.click("Hint")
  expect last_section(shelf) == [full, six, hard]
  tab.click(cell(1))
  expect last_section(shelf) == [six, full, hard]
  tab.click("Start over")
  expect last_section(shelf) == [full, hard]

  // A found lace stays found.
  tab.visit("/?play=lace-5788be4")
  tab.click("Start over")
  expect last_section(shelf) == [full, hard]
}

test "a puzzle that plain steps solve is Fiendish, beside its title and in the last section" {
  name = "lace-7417aa1-A23-B2-B4-B14-C3-C11-C14-C25"
  tab = open_tab("/?play={name}")
  wait(1s)
  expect tab.texts(css("h2 + .level")) == ["Fiendish"]
  tab.click(cell(0))
  tab.click("Pattern book")
  expect last_section(tab) == ["{name} Fiendish begun"]
}

test "two links to one lace look alike in the last section, and each leads to its own pins" {
  ten_pins = "lace-4eaa43f-A6-A14-A22-B12-B15-B27-C2-C5-C7-C10"
  tab = open_tab("/?play={six_pins}")
  tab.click(cell(0))
  tab.visit("/?play={ten_pins}")
  for step in [cell(0), "Pattern book"] { tab.click(step) }
  expect last_section(tab) == ["{ten_pins} Fiendish begun", "{six_pins} Fiendish begun"]
  expect tab.count(css("[aria-label='lace-4eaa43f, Fiendish, begun']")) == 2
}

test "an older save's puzzles are listed last, and names that open no puzzle aren't listed" {
  set_time_limit(120s)
  old: List<(Text, Text)> = [("lace-5788be4", found_record(hard_lace)), ("lace-30e435d", one_mark)]
  listed: List<Text> = ["lace-30e435d Gentle begun", "lace-5788be4 Trial and error found with lace"]
  tab = open_tab("/?show=book")
  save_as_older_version(tab, old)
  tab.reload()
  expect last_section(tab) == listed

  forged: List<(Text, Text)> = [
    ("lace-4eaa43f-A6", one_mark),
    ("lace-30E435D", one_mark),
    ("lace-4eaa43f-B9-A6-C2-C4-C16-C19", one_mark),
    ("lace-0000000", found_record("......... ......... .........")),
    ("lace-4eaa43f", found_record(hard_lace)),
    ("nonsense", one_mark),
  ]
  save_as_older_version(tab, forged)
  expect last_section(tab).is_empty()
  save_as_older_version(tab, old + forged)
  expect last_section(tab) == listed

  tab.visit("/?play=lace-4eaa43f")
  tab.click(cell(0))
  tab.click("Pattern book")
  expect last_section(tab) == ["lace-4eaa43f Tricky begun", listed[0], listed[1]]
}

test "with 200 puzzles saved, the book is there at once, and the last section fills in" {
  set_time_limit(120s)
  more = grid.strips.filter(strip => not six_pins.split('-').list().has(strip.name()))
  link = Link.read(six_pins) else panic("it's well formed")
  var marks = blank
  marks[0] = :kept
  records = List.filled_by(200, at => {
    added = [more[at % 20], more[20 + at / 20]]
    pins = grid.strips.filter(strip => link.pins.has(strip) or added.has(strip))
    (Link { ..link, pins }.text(), Record { marks })
  })

  tab = open_tab("/?show=studio")
  save_progress(tab, records)
  tab.click("Pattern book")
  expect tab.is_visible("Fiendish 12, new") and tab.is_visible("Looking through your puzzles…")
  expect not tab.is_visible(when_empty)
  wait(10s)
  expect tab.count(css(".beyond li")) == 200 and not tab.is_visible("Looking through your puzzles…")
}
