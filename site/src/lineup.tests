// The dialog in which the player accuses someone.
import test_tabs { css, open_tab }
import ./playing { spend, text_of }

with test_tabs

test "the way out of the lineup is to keep thinking, once there's no question left to ask" {
  tab = open_tab("/?case=cold-bakery-1")
  tab.click("Accuse")
  tab.click("Keep asking")
  for pair in ["Cleo–Hana", "Finn–Ivo", "Hana–Lola"] { spend(tab, pair) }
  tab.click("Accuse")
  expect not tab.is_visible("Keep asking")
  tab.click("Keep thinking")
  expect tab.count(css("dialog, .verdict")) == 0 and text_of(tab, ".tally") == "0 questions left"
}
