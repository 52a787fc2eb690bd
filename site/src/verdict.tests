import test_tabs { BrowserTab, css, open_tab }
import ./playing { accuse, ask_among, ask_pairs, text_of, trace_ring }

with test_tabs

// In door-3, these four are a ring, and the other five are tangled once Ada is asked about Edie.
const door_ring = "Cleo Finn Dev Hana"

const nearly_tangled =
  "Ada-Bruno Ada-Ivo Bruno-Edie Bruno-Hana Bruno-Ivo Edie-Hana Edie-Ivo Hana-Ivo"

fn open_with_ring_and(last_question: Str) -> BrowserTab {
  tab = open_tab("/?case=door-3")
  ask_among(tab, door_ring)
  ask_pairs(tab, "{nearly_tangled} {last_question}")
  trace_ring(tab, door_ring)
  tab
}

// In bakery-1, these hold no whole ring, and yet clear everyone but Ivo.
fn open_with_tangles_alone() -> BrowserTab {
  tab = open_tab("/?case=bakery-1")
  ask_pairs(tab, "Cleo-Gus Cleo-Hana Cleo-Ivo Edie-Gus Edie-Hana Edie-Lola Gus-Ivo Hana-Kofi")
  ask_pairs(tab, "Ivo-Kofi Ivo-Lola Kofi-Lola Cleo-Lola Edie-Ivo Gus-Kofi Hana-Ivo")
  tab
}

test "answers that leave only one person prove it, though their rings leave four" {
  tab = open_with_ring_and("Ada-Edie")
  expect text_of(tab, ".tally") == "15 asked, par 37"
  expect text_of(tab, ".suspects") == "Still suspected: Cleo, Dev, Finn and Hana"
  accuse(tab, "Hana")
  expect text_of(tab, ".verdict h2") == "Proved. It was Hana!"
  expect text_of(tab, ".earned b") == "Prove it | …within par"
}

test "answers that hold no whole ring can prove it" {
  tab = open_with_tangles_alone()
  accuse(tab, "Ivo")
  expect text_of(tab, ".verdict h2") == "Proved. It was Ivo!"
  expect text_of(tab, ".earned b") == "Prove it | …within par"
  verdict = text_of(tab, ".verdict")
  tab.reload()
  expect text_of(tab, ".verdict") == verdict
  tab.click("The Bakery, case 1")
  expect tab.is_visible("The Bakery, case 1, 2 stars")
}

test "a lucky guess names those whom the answers don't clear" {
  tab = open_with_ring_and("Ada-Hana")
  accuse(tab, "Hana")
  expect text_of(tab, ".verdict h2") == "It was Hana, but you didn't prove it."
  expect text_of(tab, ".reason")
    == "Your answers didn't clear Cleo, Dev and Finn. These rings would have singled Hana out."
  expect text_of(tab, ".earned b") == ""
}

test "a lucky guess doesn't name those whom a tangle clears" {
  tab = open_tab("/?case=door-3")
  ask_pairs(tab, "{nearly_tangled} Ada-Edie")
  accuse(tab, "Hana")
  expect text_of(tab, ".reason")
    == "Your answers didn't clear Ada, Bruno, Edie and Ivo. These rings would have singled Hana out."
}
