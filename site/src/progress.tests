import test_tabs { css, open_tab }
import ./steps { cell, enter, pin, stencil }

with test_tabs

test "marks and split counts are still there after a reload" {
  tab = open_tab("/")
  enter(tab, "#?.")
  tab.click(pin("B15"))
  tab.click("Split the 20")
  tab.reload()
  expect stencil(tab) == "#?.??????"
  tab.click(pin("B15"))
  expect tab.is_visible("20 + 0 + 0 + 0 = 20")
}

test "two tabs work on one puzzle, and neither undoes the other's marks" {
  first = open_tab("/")
  second = open_tab("/")
  first.click(cell(0))
  first.click("Hint")
  second.click(cell(1))
  expect first.is_disabled("Undo")
  expect first.count(css(".hint")) == 0
  first.click(cell(2))
  expect [stencil(first), stencil(second)] == ["###??????", "###??????"]
}

test "a save that can't be read is treated as a fresh start" {
  tab = open_tab("/")
  tab.store(:local, "progress", `{"records": {"warmup-1": {"marks": ["kept"]}}}`)
  tab.reload()
  tab.click(cell(1))
  expect stencil(tab) == "?#???????"
}

test "the puzzle can be played when nothing can be saved" {
  tab = open_tab("/")
  tab.set_storage_full(true)
  enter(tab, "#.")
  expect stencil(tab) == "#.???????"
}
