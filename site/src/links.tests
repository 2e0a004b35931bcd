// Opening a puzzle by its link.
import test_tabs { css, open_tab }
import ./rules/lace_code
import ./rules/stencils { stencils_from }
import ./steps { cell, pin, six_pins, stencil }

with test_tabs

test "a link to no puzzle says so, and offers a way on" {
  tab = open_tab("/?play={each("gentle-13", "", "nonsense")}")
  expect tab.is_visible("That link doesn’t lead to a puzzle")
  tab.click("Play")
  expect tab.texts(css("h2")) == ["Warm-up 1"]
}

test "a link with bad pins is refused like any other" {
  name = each("lace-4eaa43f-A6-B9-C2-C4-C16", "{six_pins}-c19", "{six_pins}-", "gentle-1-A3")
  expect open_tab("/?play={name}").is_visible("That link doesn’t lead to a puzzle")
}

test "a link can't be made by hand for stencils that break the rules" {
  broken = stencils_from(each("######### ......... #########", "######### ######### ##.###.##"))
  expect open_tab("/?play={lace_code.encode(broken)}")
    .is_visible("That link doesn’t lead to a puzzle")
}

test "a link in capitals shares its marks with the one that the studio writes" {
  tab = open_tab("/?play=lace-30e435d")
  tab.click(cell(0))
  tab.visit("/?play=lace-30E435D")
  expect stencil(tab) == "#????????"
  tab.click(cell(9))
  tab.visit("/?play=lace-30e435d")
  expect [stencil(tab), stencil(tab, first: 9)] == ["#????????", "#????????"]
}

test "every spelling of a link with pins shares its marks, and no other puzzle does" {
  set_time_limit(120s)
  tab = open_tab("/?play=lace-4EAA43F-c19-C16-b9-A6-C4-c2")
  expect tab.texts(css(".pin")) == ["8", "12", "2", "6", "4", "20"]
  tab.click(cell(0))
  for address in ["/?play={six_pins}", "/"] {
    tab.visit(address)
    expect stencil(tab) == "#????????" and tab.count(css(".pin")) == 6
  }

  for (name, pins) in [("fiendish-12", 6), ("lace-4eaa43f", 11), ("{six_pins}-A14", 7)] {
    tab.visit("/?play={name}")
    expect tab.count(css(".cell.open")) == 27 and tab.count(css(".pin")) == pins
  }
}

// Drawing takes most of this test's time, so rules/challenge.tests times these links more closely.
test "a link to a lace of one piece opens with its pins, and the front page resumes it" {
  set_time_limit(30s)
  (name, pins, ones) =
    each(("lace-506d4a3", 41, "A5 B25"), ("lace-6a67ca3", 43, "B25"), ("lace-4033ca3", 37, "B24"))
  strips = ones.words().list()
  tab = open_tab("/?play={name}")
  counts = tab.texts(css(".pin"))
  expect counts.size == pins and counts.count(count => count == "0") == pins - strips.size
  for strip in strips { expect tab.texts(pin(strip)) == ["1"] }
  tab.click(cell(0))
  tab.visit("/")
  tab.reload()
  expect tab.texts(css(".pin")) == counts and stencil(tab) == "#????????"
}
