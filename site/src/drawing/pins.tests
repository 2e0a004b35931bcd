import test_tabs { BoundingBox, BrowserTab, css, open_blank_tab, open_tab, role }
import ../rules/grid { strips }
import ../steps { cell, pin, pin_head }
import ../studio/studio_steps { expect_bright, open_pins, ten }
import ./shapes { Point }

with test_tabs

fn center_of(box: BoundingBox) -> Point {
  Point { x: box.x + box.width / 2.0, y: box.y + box.height / 2.0 }
}

fn all_pins(count: Int, first: Int = 0) -> Text {
  strips[first..first + count].map(strip => "-{strip.name()}").join("")
}

const crowded = [
  "lace-4eaa43f-A15-A21-A22-A23-A24-A25-A26-A27-B9-C16-C19-C23-C24-C25-C26-C27",
  "lace-30e435d-A14-A15-A21-A22-A23-A24-A25-A26-A27-C16-C19-C23-C24-C25-C26-C27",
]

// The longest guide runs along the foot of the lace.
fn lace_width(tab: BrowserTab) -> F64 {
  var width = 0.0
  for guide in tab.bounding_boxes(css(".guide.major")) { width = max(width, guide.width) }
  width
}

// From the head to the lace.
fn points_of_shaft(tab: BrowserTab, strip: Str) -> List<Text> {
  points = tab.attribute(css("[data-shaft={strip}]"), "points") else panic("it's pinned")
  points.words().list().map(point => Text(point))
}

// Whether a round head reaches into a box.
fn covers(head: BoundingBox, box: BoundingBox) -> Bool {
  center = center_of(head)
  nearest = Point {
    x: center.x.clamp(box.x, box.x + box.width),
    y: center.y.clamp(box.y, box.y + box.height),
  }

  center.distance(nearest) < head.width / 2.0
}

test "at 390 pixels wide, the lace is 200 or more, and up to 16 pins are 24 across and apart" {
  set_time_limit(120s)
  (name, count) = each(
    ("gentle-2", 11),
    ("lace-30e435d-A1{all_pins(15, first: 12)}", 16),
    (crowded[0], 16),
    (crowded[1], 16),
  )
  tab = open_tab("/?play={name}")
  tab.resize(390, 800)
  expect lace_width(tab) >= 200.0
  heads = tab.bounding_boxes(css(".pin circle"))
  expect heads.size == count and not tab.overflows_horizontally(css("html"))
  (above, below) = (tab.bounding_box(css(".toolbar")), tab.bounding_box(css(".stencils")))
  for at, head in heads {
    expect head.width >= 24.0 and head.x >= 0.0 and head.x + head.width <= 390.0
    expect not head.overlaps(above) and not head.overlaps(below)
    for other in heads[..at] {
      expect center_of(head).distance(center_of(other)) >= head.width
    }
  }
}

test "a tap on each crowded pin chooses its own strip" {
  set_time_limit(120s)
  name = crowded[each(0, 1)]
  tab = open_blank_tab()
  tab.add_touch_screen()
  tab.resize(390, 800)
  tab.visit("/?play={name}")
  for strip in name.split('-').list()[2..] {
    tab.tap(pin(strip))
    expect tab.has_text(css(".strip-card h3"), "Strip {strip} has")
  }
}

test "neighboring pins bend apart on a phone, and still end at their own strips" {
  tab = open_tab("/?play=warmup-1")
  pinned = ["A1", "A2", "C19"]
  straight = pinned.map(strip => points_of_shaft(tab, strip))
  tab.resize(390, 800)
  for at, strip in pinned {
    drawn = points_of_shaft(tab, strip)
    expect drawn.size == [4, 4, 2][at] and drawn.last() == straight[at].last()
  }
}

test "pins that aren't crowded leave the lace its usual width" {
  tab = open_tab("/?play=lace-4eaa43f")

  // The page fits in this height, so it has no scroll bar, as on a phone.
  tab.resize(390, 1200)
  expect lace_width(tab).round() == 304.0
  for head in tab.bounding_boxes(css(".pin circle")) { expect head.width >= 24.0 }
}

test "on a phone, 16 crowded pins are large and bend, and 17 are small and straight" {
  set_time_limit(120s)
  (name, across, width, bent) =
    each((crowded[1], 25.0, 242.0, 14), ("{crowded[1]}-B1", 19.0, 301.0, 0))
  tab = open_tab("/?play={name}")

  // The page fits in this height, so it has no scroll bar.
  tab.resize(390, 1200)
  expect lace_width(tab).round() == width
  pinned = name.split('-').list()[2..]
  expect tab.bounding_boxes(css(".pin circle")).map(head => head.width.round())
    == List.filled(pinned.size, across)

  straight = pinned.filter(strip => points_of_shaft(tab, strip).size == 2)
  expect pinned.size - straight.size == bent and straight.has("A27") and straight.has("C27")
}

test "with all 81 pins, none covers another's count" {
  set_time_limit(120s)
  tab = open_tab("/?play=lace-4eaa43f{all_pins(81)}")
  for width in [1280, 390] {
    tab.resize(width, 800)
    heads = tab.bounding_boxes(css(".pin circle"))
    expect heads.size == 81
    for at, count in tab.bounding_boxes(css(".pin text")) {
      for other, head in heads { expect covers(head, count) == (other == at) }
    }
  }
}

test "a pin shows its name while it's pointed at, focused, chosen or named by a hint" {
  tab = open_tab("/?play=gentle-1")
  names = css(".pin-name")
  expect tab.texts(names).is_empty()
  tab.hover(pin("A10"))
  expect tab.texts(names) == ["A10"]
  tab.focus(pin_head("C27"))
  tab.hover(css("h2"))
  expect tab.texts(names) == ["C27"]
  tab.click(pin("B14"))
  tab.click(css("h2"))
  expect tab.texts(names) == ["B14"]
  tab.click("Hint")
  expect tab.texts(names) == ["B2"]

  // The hint still names its pin when another is chosen.
  tab.click(pin("A3"))
  expect tab.texts(names) == ["A3", "B2"]
}

test "a pin in the studio shows its name while it's pointed at or focused" {
  tab = open_pins()
  names = css(".pin-name")
  expect tab.texts(names).is_empty()
  tab.hover(pin("B9"))
  expect tab.texts(names) == ["B9"]
  tab.focus(pin_head("C10"))
  tab.hover(css("h2"))
  expect tab.texts(names) == ["C10"]
  expect tab.is_visible(role(:switch, "Strip C10 has 9"))
}

test "Tab stops once at each side's pins, and the arrows move along it" {
  set_time_limit(120s)
  tab = open_pins()
  tab.focus("How to play")
  for (key, name) in [
    ("tab", "A1"), ("up", "A1"), ("down", "A2"), ("right", "A3"), ("space", "A3"),
    ("tab", "B1"), ("up", "B2"), ("right", "B3"), ("down", "B2"), ("enter", "B2"),
    ("tab", "C1"), ("end", "C27"), ("right", "C27"), ("left", "C26"),
    ("shift+tab", "B2"), ("home", "B1"), ("shift+tab", "A3"),
  ] {
    tab.press(key)
    expect tab.is_focused(pin_head(name)) and tab.texts(css(".pin-name")) == [name]
  }

  expect_bright(tab, "B2 {ten}")
}

test "all 81 pins are on the screen, and clear of the tools" {
  set_time_limit(120s)
  tab = open_pins()
  for width in [1280, 900, 390] {
    tab.resize(width, 800)
    (above, beside) = (tab.bounding_box(css(".toolbar")), tab.bounding_box(css(".stencils")))
    heads = tab.bounding_boxes(css(".pin circle"))
    expect heads.size == 81 and not tab.overflows_horizontally(css("html"))
    for head in heads {
      expect head.x >= 0.0 and not head.overlaps(above) and not head.overlaps(beside)
    }
  }
}
