// The dialog in which the player accuses someone.
import test_tabs { css, open_tab }
import ./playing { first_ring, gather_proof, second_ring, spend, text_of, trace_ring }

with test_tabs

test "the lineup warns of a weak accusation, and can be left without making one" {
  tab = open_tab("/")
  gather_proof(tab)
  trace_ring(tab, first_ring)
  tab.click("Accuse")
  expect tab.is_disabled("Choose someone")
  tab.click("Suspect Gus")
  expect text_of(tab, ".caution") == "One of your own rings clears Gus."
  expect text_of(tab, ".people .cleared") == "Gus | Hana | Kofi"
  tab.click("Suspect Ivo")
  expect tab.has_text(css(".caution"), "No pinned ring clears Cleo, Edie and Lola.")
  tab.click("Keep asking")

  trace_ring(tab, second_ring)
  tab.click("Accuse")
  expect tab.is_disabled("Choose someone")
  tab.click("Suspect Ivo")
  expect tab.has_text(css(".caution"), "Your rings clear everyone else. For another star")
}

test "the lineup doesn't ask for a cut that has been made, which the scissors would undo" {
  tab = open_tab("/")
  gather_proof(tab)
  trace_ring(tab, first_ring)
  trace_ring(tab, second_ring)
  who = each("Ivo", "Gus")
  tab.click("Cut {who}'s bar in two")
  tab.click("Accuse")
  tab.click("Suspect Ivo")
  to_do = if who == "Ivo" { "make" } else { "cut Ivo's bar and make" }
  expect text_of(tab, ".caution")
    == "Your rings clear everyone else. For another star, first {to_do} your sketch fit every answer."
}

test "the way out of the lineup is to keep thinking, once there's no question left to ask" {
  tab = open_tab("/?case=cold-bakery-1")
  tab.click("Accuse")
  tab.click("Keep asking")
  for pair in ["Cleo–Hana", "Finn–Ivo", "Hana–Lola"] { spend(tab, pair) }
  tab.click("Accuse")
  expect not tab.is_visible("Keep asking")
  tab.click("Keep thinking")
  expect tab.count(css("dialog, .verdict")) == 0 and text_of(tab, ".tally") == "0 questions left"
}
