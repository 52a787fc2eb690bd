import test_tabs { BrowserTab, css, open_tab, role }
import ./cases { CaseId }
import ./cast { cast_for }
import ./dealer { deal }
import ./playing { accuse, ask_among, first_ring, gather_proof, second_ring, text_of, trace_ring }
import ./timeline { clock_time }

with test_tabs

test "an accusation is proved by the answers, even if their rings weren't traced" {
  tab = open_tab("/")
  gather_proof(tab)
  accuse(tab, "Ivo")
  expect text_of(tab, ".verdict h2") == "Proved. It was Ivo!"
  expect text_of(tab, ".rings li") == "Cleo, Edie, Lola, Ivo | Gus, Hana, Kofi, Ivo"
  expect text_of(tab, ".earned b") == "Prove it | …within par"
  expect text_of(tab, ".stars small") == "from your answers | 12 asked, par 19 | fits 6 of 12"
}

test "the right name with one ring is a guess, and earns nothing" {
  tab = open_tab("/")
  ask_among(tab, first_ring)
  accuse(tab, "Ivo")
  expect text_of(tab, ".verdict h2") == "It was Ivo, but you didn't prove it."
  expect tab.has_text(css(".reason"), "Your answers didn't clear Cleo, Edie and Lola.")
  expect text_of(tab, ".earned b") == ""
}

test "a wrong name is told who it was, and shown the real day" {
  tab = open_tab("/")
  accuse(tab, "Gus")
  expect text_of(tab, ".verdict h2") == "It wasn't Gus. It was Ivo."
  expect text_of(tab, ".rings li") == "Cleo, Edie, Lola, Ivo | Gus, Hana, Kofi, Ivo"
  expect tab.count(css(".bar")) == 8
  for label in ["Ivo, 9:00 to 10:40", "Ivo, 14:20 to 15:50", "Gus, 13:00 to 15:50"] {
    expect tab.is_visible(css(`.bar[aria-label="` + label + `"]`))
  }
}

// The cases are pinned as native code deals them, so the page's JavaScript has to deal the same.
test "a link opens the same day in the page as in the dealer's tests" {
  slug = "{each("bakery", "theater", "door")}-{each(2, 9999)}"
  id = CaseId.parse(slug) else panic("it's a case's name")
  (day, cast) = (deal(id).day, cast_for(id))
  tab = open_tab("/?case={slug}")
  accuse(tab, cast[0].title)
  expect tab.count(css(".bar")) == id.queue.people + 1
  for person, character in cast {
    for stay in day.stays_of(person) {
      label = "{character.title}, {clock_time(stay.from)} to {clock_time(stay.to)}"
      expect tab.is_visible(role(:img, label))
    }
  }
}

test "asking everything proves it, but over par" {
  tab = open_tab("/")
  ask_among(tab, "Cleo Edie Gus Hana Ivo Kofi Lola")
  accuse(tab, "Ivo")
  expect text_of(tab, ".earned b") == "Prove it"
}

// Slides a bar by quarters of an hour, and then stretches it.
fn adjust(tab: BrowserTab, bar: Str, slide: Int, stretch: Int) {
  for _ in 0..slide.abs() {
    tab.press_in(bar, if slide < 0 { "left" } else { "right" })
  }

  for _ in 0..stretch { tab.press_in(bar, "shift+right") }
}

test "a sketch that fits every answer earns the third star" {
  tab = open_tab("/")
  gather_proof(tab)
  tab.click("Cut Ivo's bar in two")
  adjust(tab, "Ivo's stay", -16, 0)
  adjust(tab, "Ivo's second stay", 6, 0)
  adjust(tab, "Cleo's stay", 24, 0)
  adjust(tab, "Edie's stay", 1, 12)
  adjust(tab, "Gus's stay", 12, 0)
  adjust(tab, "Hana's stay", 0, 1)
  adjust(tab, "Kofi's stay", -20, 5)
  adjust(tab, "Lola's stay", -24, 0)
  expect text_of(tab, ".fit") == "Fits 12 of 12 answers"
  accuse(tab, "Ivo")
  expect text_of(tab, ".earned b") == "Prove it | …within par | …and sketch it"
}

test "the lineup warns of a weak accusation, and can be left without making one" {
  tab = open_tab("/")
  gather_proof(tab)
  trace_ring(tab, first_ring)
  tab.click("Accuse")
  expect tab.is_disabled("Choose someone")
  tab.click("Suspect Gus")
  expect text_of(tab, ".caution") == "One of your own rings clears Gus."
  expect text_of(tab, ".people .cleared") == "Gus | Hana | Kofi"
  tab.click("Suspect Ivo")
  expect tab.has_text(css(".caution"), "No pinned ring clears Cleo, Edie and Lola.")
  tab.click("Keep asking")

  trace_ring(tab, second_ring)
  tab.click("Accuse")
  expect tab.is_disabled("Choose someone")
  tab.click("Suspect Ivo")
  expect tab.has_text(css(".caution"), "Your rings clear everyone else. For another star")
}

test "the lineup doesn't ask for a cut that has been made, which the scissors would undo" {
  tab = open_tab("/")
  gather_proof(tab)
  trace_ring(tab, first_ring)
  trace_ring(tab, second_ring)
  who = each("Ivo", "Gus")
  tab.click("Cut {who}'s bar in two")
  tab.click("Accuse")
  tab.click("Suspect Ivo")
  to_do = if who == "Ivo" { "make" } else { "cut Ivo's bar and make" }
  expect text_of(tab, ".caution")
    == "Your rings clear everyone else. For another star, first {to_do} your sketch fit every answer."
}

test "on a phone, the next case and a fresh start both open at the top" {
  tab = open_tab("/")
  tab.resize(360, 560)
  accuse(tab, "Gus")
  tab.click(each("Next case", "Start over"))
  expect tab.bounding_box(css("h1")).y >= 0.0
}
