// Traces rings on the page, in the first case.
import test_tabs { css, open_tab }
import ./cast { Character }
import ./playing { ask_among, choose, first_ring, second_ring, text_of, trace_ring, wait_and_click }

with test_tabs

test "each ring that's traced clears those outside it, until one person is left" {
  tab = open_tab("/")
  ask_among(tab, first_ring)
  expect text_of(tab, ".suspects") == "Everyone is a suspect"
  trace_ring(tab, first_ring)
  expect text_of(tab, ".speech")
    == "That's a ring! The culprit is in it, which clears Gus, Hana and Kofi."
  expect text_of(tab, ".suspects") == "Still suspected: Cleo, Edie, Ivo and Lola"
  expect text_of(tab, ".witness:has(.stamp) .name") == "Gus | Hana | Kofi"
  expect tab.count(css(".glow")) == 4

  ask_among(tab, second_ring)
  trace_ring(tab, second_ring)
  expect text_of(tab, ".speech")
    == "That's a ring! The culprit is in it, which clears Cleo, Edie and Lola."
  expect text_of(tab, ".suspects") == "Only Ivo is in every ring"
  expect text_of(tab, ".rings li") == "Ivo, Lola, Edie, Cleo | Ivo, Kofi, Hana, Gus"

  // Each face on a card is told by the color of its coat.
  for place, character in [Character.ivo, Character.kofi, Character.hana, Character.gus] {
    coat = css(".rings li:last-child span:nth-of-type({place + 1}) .portrait > path")
    expect tab.attribute(coat, "fill") == "{character.coat}"
  }
}

test "a true ring isn't pinned until every question about it has been asked" {
  tab = open_tab("/")
  choose(tab, "Ivo Lola Lola Edie Edie Cleo Cleo Ivo")
  trace_ring(tab, first_ring)
  expect text_of(tab, ".speech p") == "This could be a ring. It needs 2 more answers."
  wait_and_click(tab, "Ask Edie about Ivo")
  expect text_of(tab, ".rings li") == ""
  wait_and_click(tab, "Ask Cleo about Lola")
  expect text_of(tab, ".rings li") == "Ivo, Lola, Edie, Cleo"
  expect text_of(tab, ".tally b") == "6"
}

test "a trail that goes wrong says why, and can be mended" {
  tab = open_tab("/")
  ask_among(tab, "Ivo Lola Edie Cleo Kofi")
  trace_ring(tab, "Ivo Edie")
  expect tab.has_text(css(".speech"), "Edie and Ivo never met, so they can't be neighbors.")
  choose(tab, "Edie Lola Kofi")
  expect tab.has_text(css(".speech"), "Ivo and Kofi met, which cuts across the loop.")
  choose(tab, "Kofi Edie Cleo")
  expect text_of(tab, ".rings li") == "Ivo, Lola, Edie, Cleo"
}

test "the same ring isn't pinned twice, and Escape stops tracing" {
  tab = open_tab("/")
  ask_among(tab, first_ring)
  trace_ring(tab, first_ring)
  trace_ring(tab, "Edie Lola Ivo Cleo")
  expect text_of(tab, ".speech b") == "You've already pinned this ring."
  expect tab.count(css(".rings li")) == 1
  tab.press("escape")
  expect text_of(tab, ".speech b") == "Choose two people"
}

test "the page says when the answers hold a ring that would clear someone, but not which" {
  tab = open_tab("/")
  choose(tab, "Ivo Lola Lola Edie Edie Cleo Cleo Ivo Ivo Edie")
  expect text_of(tab, ".nudge") == "" and text_of(tab, ".beckons") == ""
  choose(tab, "Lola Cleo")
  expect text_of(tab, ".nudge") == "There's a new ring to trace."
  expect text_of(tab, ".beckons") == "Trace a ring" and tab.count(css(".glow")) == 0
  trace_ring(tab, first_ring)
  expect text_of(tab, ".beckons") == ""
}

test "a trail that another tab's answer turns into a ring is offered for pinning" {
  (tab, other) = (open_tab("/"), open_tab("/"))
  trace_ring(tab, first_ring)
  ask_among(other, first_ring)
  expect text_of(tab, ".speech p") == "Ivo, Lola, Edie and Cleo already make a ring."
  tab.click("Pin this ring")
  expect text_of(tab, ".rings li") == "Ivo, Lola, Edie, Cleo"
}

test "a ring that clears nobody new sends the player looking only while there's more to find" {
  tab = open_tab("/")
  ask_among(tab, "Cleo Edie Gus Hana Ivo Kofi Lola")
  trace_ring(tab, first_ring)
  trace_ring(tab, "Ivo Lola Hana Cleo")
  trace_ring(tab, "Ivo Lola Edie Gus")
  trace_ring(tab, "Ivo Lola Hana Gus")
  expect text_of(tab, ".speech")
    == "That's a ring! The culprit is in it, but it clears nobody new. Look for one that leaves out a suspect."
  trace_ring(tab, second_ring)
  trace_ring(tab, "Ivo Kofi Edie Gus")
  expect text_of(tab, ".speech")
    == "That's a ring! The culprit is in it, but you already have your proof. Accuse Ivo."
}

test "an open trail asks for another person only while there's one to add" {
  tab = open_tab("/")
  choose(tab, "Lola Gus")
  trace_ring(tab, "Lola Edie Hana Ivo Kofi Gus")
  expect text_of(tab, ".speech")
    == "Gus and Lola never met, so the loop isn't closed. Add another person."
  choose(tab, "Gus Cleo Gus")
  expect text_of(tab, ".speech")
    == "Gus and Lola never met, so the loop isn't closed. Choose someone again to drop them."
}
