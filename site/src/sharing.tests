// test/refusals.mjs has what's said when the browser won't copy.
import test_tabs { open_tab }
import ./steps { six_pins }

with test_tabs

test "every puzzle can copy its link, as the page spells it" {
  (address, name) = each(
    ("/", "warmup-1"),
    ("/?play=lace-4EAA43F", "lace-4eaa43f"),
    ("/?play=lace-4EAA43F-c19-C16-b9-A6-C4-c2", six_pins),
  )
  tab = open_tab(address)
  tab.click("Copy the link")
  link = tab.copied() else ""
  expect link.starts_with("http") and link.ends_with("/?play={name}")
  expect tab.is_visible("Link copied.")
}
