// The How to play dialog.
import test_tabs { css, open_tab }
import ./playing { text_of }

with test_tabs

test "the help shows how cutting a bar explains a ring, and costs nothing" {
  tab = open_tab("/")
  tab.click("How to play")
  expect tab.count(css(".example .bar")) == 4
  tab.click("Cut Ada's bar")
  expect tab.count(css(".example .bar")) == 5
  tab.click("Got it")
  expect tab.count(css("dialog")) == 0 and text_of(tab, ".tally b") == "0"
}

test "the help says that a proof needn't be made of rings" {
  tab = open_tab("/")
  tab.click("How to play")
  expect tab.has_text(css(".help"), "whether or not a whole ring shows it")
}

test "How to play explains cold cases" {
  tab = open_tab("/")
  tab.click("How to play")
  expect text_of(tab, ".help h3") == "Cold cases"
  expect tab.has_text(css(".help"), "the second star is for a proof without hints")
}

test "How to play explains the pencil" {
  tab = open_tab("/?case=cold-bakery-1")
  tab.click("How to play")
  expect tab.has_text(css(".help"), "you can also pencil in a guess")
}
