import random
import test_tabs { css, open_tab, wait }
import ../steps { cell, pin, six_pins }
import ./studio_steps {
  expect_bright, expect_offer, offer, open_pins, save_design, save_pinned, too_few,
}

with test_tabs

test "the warning follows the design, and no link is offered until it's been judged" {
  tab = open_tab("/?show=studio")
  save_design(tab, "..##..##. ######..# .#.######")
  expect_offer(tab, "lace-5788be4", "Trial and error")
  tab.click(cell(0))
  expect offer(tab) == (none, false)
  expect_offer(tab, "lace-26a4887", "Gentle")
  tab.click("Undo")
  expect offer(tab) == (none, false) and tab.is_visible("Checking…")
  expect_offer(tab, "lace-5788be4", "Trial and error")
  expect not tab.is_visible("Checking…")
}

test "the link, the level and the warning are for the designer's pins, and wait for them" {
  tab = open_tab("/?show=studio")
  for (name, level) in [
    ("lace-4eaa43f-A3-A14-A22-B12-B15-B27-C2-C5-C7-C10", "Trial and error"),
    (six_pins, "Fiendish"),
  ] {
    save_pinned(tab, name)
    expect offer(tab) == (none, false) and tab.count(css(".level")) == 0
    expect_offer(tab, name, level)
    expect not tab.is_visible(too_few)
    tab.click("Copy the link")
    expect (tab.copied() else "").ends_with("?play={name}")
  }
}

test "a pin that's clicked before the page's are known changes those of the new lace" {
  tab = open_pins()
  save_design(tab, "######### ######### #########")
  expect tab.count(css(".pin.undecided")) == 81 and tab.count(css("[aria-checked]")) == 0
  tab.click(pin("A3"))
  expect_bright(tab, "A7 A16 A22 B2 C8 C10")
}

test "two tabs that change a design while it's being judged never show another's verdict" {
  set_time_limit(120s)
  var rng = random.new(1)
  tabs = [open_tab("/?show=studio"), open_tab("/?show=studio")]
  save_design(tabs[0], "..##..##. ######..# .#.######")
  var last_judged: Text? = none
  for turn in 0..20 {
    tabs[rng.below(2)].click(cell(0))
    is_hard = turn % 2 == 1
    link: Text = if is_hard { "?play=lace-5788be4" } else { "?play=lace-26a4887" }

    // In a test, a worker takes 10 ms.
    pause = [0ms, 6ms, 1s][rng.below(3)]
    wait(pause)
    if pause == 1s { last_judged = link }
    for tab in tabs {
      expect offer(tab) == if last_judged == link { (some(link), is_hard) } else { (none, false) }
    }
  }
}
