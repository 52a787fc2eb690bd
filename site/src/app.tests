import test_tabs { css, open_tab }
import ./playing { choose, text_of }

with test_tabs

test "choosing two people asks whether they met, and draws the answer" {
  tab = open_tab("/")
  expect text_of(tab, ".witness") == "Cleo | Edie | Gus | Hana | Ivo | Kofi | Lola"
  choose(tab, "Ivo Gus")
  expect text_of(tab, ".finding") == "Ivo and Gus met."
  choose(tab, "Lola Cleo")
  expect text_of(tab, ".finding") == "Lola and Cleo never met."
  expect tab.attribute(css(".web line.met"), "data-pair") == "2 4"
  expect tab.attribute(css(".web line.apart"), "data-pair") == "0 6"
  expect text_of(tab, ".tally b") == "2"
}

test "asking the same thing from the other side is free" {
  tab = open_tab("/")
  choose(tab, "Ivo Gus Gus Ivo")
  expect text_of(tab, ".finding") == "Gus and Ivo met."
  expect text_of(tab, ".tally b") == "1"
}

test "a first choice is dropped by choosing them again, or by Escape" {
  tab = open_tab("/")
  choose(tab, "Ivo Ivo Gus")
  expect text_of(tab, ".witness[aria-pressed=true] .name") == "Gus"
  tab.press("escape")
  expect text_of(tab, ".witness[aria-pressed=true] .name") == ""
  expect text_of(tab, ".tally b") == "0"
}

test "a chosen person's answers are marked on the others, and the rest stay hidden" {
  tab = open_tab("/")
  choose(tab, "Ivo Gus Edie Ivo Ivo")
  expect text_of(tab, ".witness:has(.yes) .name") == "Gus"
  expect text_of(tab, ".witness:has(.no) .name") == "Edie"
  expect text_of(tab, ".witness:has(.unasked) .name") == "Cleo | Hana | Kofi | Lola"
}

test "the help shows how cutting a bar explains a ring, and costs nothing" {
  tab = open_tab("/")
  tab.click("How to play")
  expect tab.count(css(".example .bar")) == 4
  tab.click("Cut Ada's bar")
  expect tab.count(css(".example .bar")) == 5
  tab.click("Got it")
  expect tab.count(css("dialog")) == 0 and text_of(tab, ".tally b") == "0"
}
