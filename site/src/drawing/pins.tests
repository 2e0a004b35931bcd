import test_tabs { BoundingBox, css, open_tab }
import ../rules/grid { strips }
import ../steps { cell, pin }
import ./shapes { Point }

with test_tabs

fn center_of(box: BoundingBox) -> Point {
  Point { x: box.x + box.width / 2.0, y: box.y + box.height / 2.0 }
}

fn all_pins(count: Int, first: Int = 0) -> Text {
  strips[first..first + count].map(strip => "-{strip.name()}").join("")
}

test "at 390 pixels wide, up to 16 pins are 24 across, on the screen and apart" {
  set_time_limit(120s)
  (name, count) = each(("gentle-2", 11), ("lace-30e435d-A1{all_pins(15, first: 12)}", 16))
  tab = open_tab("/?play={name}")
  tab.resize(390, 800)
  heads = tab.bounding_boxes(css(".pin circle"))
  expect heads.size == count and not tab.overflows_horizontally(css("html"))
  (above, below) = (tab.bounding_box(css(".toolbar")), tab.bounding_box(css(".stencils")))
  for at, head in heads {
    expect head.width >= 24.0 and head.x >= 0.0 and head.x + head.width <= 390.0
    expect not head.overlaps(above) and not head.overlaps(below)
    for other in heads[..at] {
      expect center_of(head).distance(center_of(other)) >= head.width
    }
  }
}

// Whether a round head reaches into a box.
fn covers(head: BoundingBox, box: BoundingBox) -> Bool {
  center = center_of(head)
  nearest = Point {
    x: center.x.clamp(box.x, box.x + box.width),
    y: center.y.clamp(box.y, box.y + box.height),
  }

  center.distance(nearest) < head.width / 2.0
}

test "with all 81 pins, none covers another's count" {
  set_time_limit(120s)
  tab = open_tab("/?play=lace-4eaa43f{all_pins(81)}")
  for width in [1280, 390] {
    tab.resize(width, 800)
    heads = tab.bounding_boxes(css(".pin circle"))
    expect heads.size == 81
    for at, count in tab.bounding_boxes(css(".pin text")) {
      for other, head in heads { expect covers(head, count) == (other == at) }
    }
  }
}

test "a pin shows its name while it's pointed at, focused, chosen or named by a hint" {
  tab = open_tab("/?play=gentle-1")
  names = css(".pin-name")
  expect tab.texts(names).is_empty()
  tab.hover(pin("A10"))
  expect tab.texts(names) == ["A10"]
  tab.focus(css("[data-strip=C27]"))
  tab.hover(css("h2"))
  expect tab.texts(names) == ["C27"]
  tab.click(pin("B14"))
  tab.click(css("h2"))
  expect tab.texts(names) == ["B14"]
  tab.click("Hint")
  expect tab.texts(names) == ["B2"]

  // The hint still names its pin when another is chosen.
  tab.click(pin("A3"))
  expect tab.texts(names) == ["A3", "B2"]
}
