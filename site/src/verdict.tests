// What the page says of an accusation: the verdict, its grounds and its stars.
import test_tabs { BrowserTab, css, open_tab }
import ./cast { cast_for }
import ./helpers { pairs_among }
import ./playing {
  accuse, answers_in, ask_among, ask_pairs, choose, culprit_of, first_ring, gather_proof, spend,
  text_of, trace_ring,
}

with test_tabs

test "an accusation is proved by the answers, even if their rings weren't traced" {
  tab = open_tab("/")
  gather_proof(tab)
  accuse(tab, "Ivo")
  expect text_of(tab, ".verdict h2") == "Proved. It was Ivo!"
  expect text_of(tab, ".rings li") == "Cleo, Edie, Lola, Ivo | Gus, Hana, Kofi, Ivo"
  expect text_of(tab, ".earned b") == "Prove it | …within par"
  expect text_of(tab, ".stars small") == "from your answers | 12 asked, par 19 | fits 6 of 12"
}

test "the right name with one ring is a guess, and earns nothing" {
  tab = open_tab("/")
  ask_among(tab, first_ring)
  accuse(tab, "Ivo")
  expect text_of(tab, ".verdict h2") == "It was Ivo, but you didn't prove it."
  expect tab.has_text(css(".reason"), "Your answers didn't clear Cleo, Edie and Lola.")
  expect text_of(tab, ".earned b") == ""
}

test "a wrong name is told who it was, and shown the rings that would have proved it" {
  tab = open_tab("/")
  accuse(tab, "Gus")
  expect text_of(tab, ".verdict h2") == "It wasn't Gus. It was Ivo."
  expect text_of(tab, ".rings li") == "Cleo, Edie, Lola, Ivo | Gus, Hana, Kofi, Ivo"
}

test "asking everything proves it, but over par" {
  tab = open_tab("/")
  ask_among(tab, "Cleo Edie Gus Hana Ivo Kofi Lola")
  accuse(tab, "Ivo")
  expect text_of(tab, ".earned b") == "Prove it"
}

// Slides a bar by quarters of an hour, and then stretches it.
fn adjust(tab: BrowserTab, bar: Str, slide: Int, stretch: Int) {
  for _ in 0..slide.abs() {
    tab.press_in(bar, if slide < 0 { "left" } else { "right" })
  }

  for _ in 0..stretch { tab.press_in(bar, "shift+right") }
}

test "a sketch that fits every answer earns the third star" {
  tab = open_tab("/")
  gather_proof(tab)
  tab.click("Cut Ivo's bar in two")
  adjust(tab, "Ivo's stay", -16, 0)
  adjust(tab, "Ivo's second stay", 6, 0)
  adjust(tab, "Cleo's stay", 24, 0)
  adjust(tab, "Edie's stay", 1, 12)
  adjust(tab, "Gus's stay", 12, 0)
  adjust(tab, "Hana's stay", 0, 1)
  adjust(tab, "Kofi's stay", -20, 5)
  adjust(tab, "Lola's stay", -24, 0)
  expect text_of(tab, ".fit") == "Fits 12 of 12 answers"
  accuse(tab, "Ivo")
  expect text_of(tab, ".earned b") == "Prove it | …within par | …and sketch it"
}

// In door-3, these four are a ring, and the other five are tangled once Ada is asked about Edie.
const door_ring = "Cleo Finn Dev Hana"

const nearly_tangled =
  "Ada-Bruno Ada-Ivo Bruno-Edie Bruno-Hana Bruno-Ivo Edie-Hana Edie-Ivo Hana-Ivo"

fn open_with_ring_and(last_question: Str) -> BrowserTab {
  tab = open_tab("/?case=door-3")
  ask_among(tab, door_ring)
  ask_pairs(tab, "{nearly_tangled} {last_question}")
  trace_ring(tab, door_ring)
  tab
}

// In bakery-1, these hold no whole ring, and yet clear everyone but Ivo.
fn open_with_tangles_alone() -> BrowserTab {
  tab = open_tab("/?case=bakery-1")
  ask_pairs(tab, "Cleo-Gus Cleo-Hana Cleo-Ivo Edie-Gus Edie-Hana Edie-Lola Gus-Ivo Hana-Kofi")
  ask_pairs(tab, "Ivo-Kofi Ivo-Lola Kofi-Lola Cleo-Lola Edie-Ivo Gus-Kofi Hana-Ivo")
  tab
}

test "answers that leave only one person prove it, though their rings leave four" {
  tab = open_with_ring_and("Ada-Edie")
  expect text_of(tab, ".tally") == "15 asked, par 37"
  expect text_of(tab, ".suspects") == "Still suspected: Cleo, Dev, Finn and Hana"
  accuse(tab, "Hana")
  expect text_of(tab, ".verdict h2") == "Proved. It was Hana!"
  expect text_of(tab, ".earned b") == "Prove it | …within par"
}

test "answers that hold no whole ring can prove it" {
  tab = open_with_tangles_alone()
  accuse(tab, "Ivo")
  expect text_of(tab, ".verdict h2") == "Proved. It was Ivo!"
  expect text_of(tab, ".earned b") == "Prove it | …within par"
  verdict = text_of(tab, ".verdict")
  tab.reload()
  expect text_of(tab, ".verdict") == verdict
  tab.click("The Bakery, case 1")
  expect tab.is_visible("The Bakery, case 1, 2 stars")
}

test "a lucky guess names those whom the answers don't clear" {
  tab = open_with_ring_and("Ada-Hana")
  accuse(tab, "Hana")
  expect text_of(tab, ".verdict h2") == "It was Hana, but you didn't prove it."
  expect text_of(tab, ".reason")
    == "Your answers didn't clear Cleo, Dev and Finn. These rings would have singled Hana out."
  expect text_of(tab, ".earned b") == ""
}

test "a lucky guess doesn't name those whom a tangle clears" {
  tab = open_tab("/?case=door-3")
  ask_pairs(tab, "{nearly_tangled} Ada-Edie")
  accuse(tab, "Hana")
  expect text_of(tab, ".reason")
    == "Your answers didn't clear Ada, Bruno, Edie and Ivo. These rings would have singled Hana out."
}

test "while the case is open, nothing says that a tangle has cleared anyone" {
  tab = open_with_ring_and(each("Ada-Edie", "Ada-Hana"))
  expect text_of(tab, ".witness:not(:has(.stamp)) .name") == "Cleo | Dev | Finn | Hana"
  tab.click("Hint")
  expect text_of(tab, ".speech b") == "Try this question."
  expect text_of(tab, ".tally") == "16 asked or hinted, par 37"
  tab.click("Accuse")
  tab.click("Suspect Hana")
  expect text_of(tab, ".caution")
    == "No pinned ring clears Cleo, Dev and Finn. Unless your answers rule them out anyway, this is only a guess."
}

test "a proof by rings alone shows no tangle" {
  tab = open_tab("/")
  gather_proof(tab)
  accuse(tab, "Ivo")
  expect text_of(tab, ".reason") == "Only Ivo is in all of these rings from your answers."
  expect tab.count(css(".tangles")) == 0
}

test "the verdict shows the ring, and one tangle for the three whom the ring leaves" {
  tab = open_with_ring_and("Ada-Edie")
  accuse(tab, "Hana")
  expect tab.is_visible("This ring from your answers clears Ada, Bruno, Edie, Ivo, June and Lola.")
  expect text_of(tab, ".rings li") == "Cleo, Finn, Dev, Hana"
  expect tab.texts(css(".tangles p")) == [
    "This tangle clears Cleo, Dev and Finn.",
    "Met: Ada–Bruno, Ada–Edie, Bruno–Hana, Edie–Ivo, Hana–Ivo.",
    "Never met: Ada–Ivo, Bruno–Ivo, Edie–Hana.",
  ]
  expect text_of(tab, ".tangles .name") == "Ada | Bruno | Hana | Ivo | Edie"
  expect tab.count(css(".tangles .portrait")) == 5
}

// Reads one kind of line out of a tangle's picture, by the names at its ends.
fn lines_drawn(tab: BrowserTab, card: Str, kind: Str) -> Text {
  names = tab.texts(css("{card} .name"))
  seats = pairs_among(List.filled_by(names.size, place => place))
  joined =
    seats.filter(pair => tab.count(css("{card} .{kind}[data-pair='{pair.low} {pair.high}']")) == 1)
  joined.map(pair => [names[pair.low], names[pair.high]].sorted().join("–")).sorted().join(", ")
}

test "tangles alone can clear everyone else, and each is drawn just as it's described" {
  tab = open_with_tangles_alone()
  accuse(tab, "Ivo")
  expect tab.count(css(".rings")) == 0 and not tab.has_text(css(".reason"), "ring")
  var named = Set<Text>()
  for place in 1..=tab.count(css(".tangles li")) {
    card = ".tangles li:nth-child({place})"
    (words, members) = (tab.texts(css("{card} p")), tab.texts(css("{card} .name")))
    expect words[1] == "Met: {lines_drawn(tab, card, "met")}."
    expect words[2] == "Never met: {lines_drawn(tab, card, "apart")}."
    for name in "Cleo Edie Gus Hana Ivo Kofi Lola".words() {
      expect words[0].contains(name) != members.has(name)
      if words[0].contains(name) { named.add(name) }
    }
  }

  expect named.keys().sorted() == ["Cleo", "Edie", "Gus", "Hana", "Kofi", "Lola"]
}

// Of 4,000 proofs with no question to spare, this one had the most to draw.
test "even a tangle of nine people can be read on a small phone" {
  cast = cast_for(CaseId { queue: :door, number: 254 })
  tab = open_tab("/?case=door-254")
  for pair in "01 02 13 23 14 05 15 25 35 45 06 46 07 17 47 67 28 38 68 09 39 59 69".words() {
    for digit in pair.bytes { choose(tab, cast[digit - '0'].title) }
  }

  tab.resize(320, 640)
  accuse(tab, cast[5].title)
  expect tab.count(css(".tangles .member:nth-of-type(9)")) > 0
  expect not tab.overflows_horizontally(css("html, .tangles li"))
  (faces, names) =
    (tab.bounding_boxes(css(".member .portrait")), tab.bounding_boxes(css(".member .name")))
  expect faces.all(face => face.width >= 36.0 and faces.count(other => other.overlaps(face)) == 1)
  for place, name in names {
    expect name.height >= 16.0 and names.count(other => other.overlaps(name)) == 1
    expect faces.all(face => face == faces[place] or not face.overlaps(name))
  }
}

test "in a cold case, a lucky guess is shown a sure way, whose questions then earn the second star" {
  (tab, culprit) = (open_tab("/?case=cold-theater-40"), culprit_of("cold-theater-40"))
  accuse(tab, culprit)
  expect text_of(tab, ".verdict h2") == "It was {culprit}, but you didn't prove it."
  expect text_of(tab, ".earned b") == ""
  (pairs, answers) = (tab.texts(css(".sure-way b")), tab.texts(css(".sure-way .finding")))

  // Other answers would have called for a third question.
  expect answers == ["They never met.", "They met."]

  tab.click("Start over")
  expect text_of(tab, ".tally") == "3 questions left" and answers_in(tab) == 21
  for place, pair in pairs {
    spend(tab, pair)
    expect text_of(tab, ".finding") == answers[place].replace("They", pair.replace("–", " and "))
  }

  accuse(tab, culprit)
  expect text_of(tab, ".verdict h2") == "Proved. It was {culprit}!"
  expect text_of(tab, ".earned b") == "Prove it | …without hints"
    and text_of(tab, ".sure-way") == ""
  tab.click("Next case")
  expect tab.address() == "/?case=cold-theater-1"
  tab.click("The Box Office, cold case 1")
  expect tab.is_visible("The Box Office, cold case 40, 2 stars")
  tab.visit("/?case=theater-40")
  expect text_of(tab, ".tally") == "0 asked, par 23"
}

test "a wrong accusation's sure way starts from the file, whatever was asked" {
  tab = open_tab("/?case=cold-door-1")
  for pair in ["Ada–Hana", "Ada–Kofi", "Hana–June"] { spend(tab, pair) }
  accuse(tab, "Dev")
  expect text_of(tab, ".sure-way li")
    == "Ask Ada–Kofi. They met. | Ask Finn–Hana. They met. | Ask Cleo–Kofi. They never met."
  expect text_of(tab, ".rings li")
    == "Ada, Cleo, Dev, Kofi | Dev, Edie, Ivo, Kofi | Cleo, Finn, Hana, Kofi, Ivo"
}
