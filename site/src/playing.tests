// Steps that the page tests share. They play the first case, whose hidden day is:
//
//     Ivo    9:00-10:40 and 14:20-15:50
//     Kofi  10:30-12:30      Edie  10:50-14:10      Cleo  12:20-14:30
//     Lola  10:30-12:10      Hana  10:50-13:40      Gus   13:00-15:50
import test_tabs { BrowserTab, css, wait }
import ./cases { CaseId }
import ./cast { cast_for }
import ./dealer { deal }

pub const slot = "who-left-the-queue"

// Two rings that share only Ivo.
pub const first_ring = "Ivo Lola Edie Cleo"
pub const second_ring = "Ivo Kofi Hana Gus"

pub fn witness(name: Str) -> Text { css(".witness[aria-label={name}]") }

// A click that comes too late to be the second half of a double press. A quicker one has the page
// look at where the pointer is, which moves the test to Chromium.
pub fn press(tab: BrowserTab, target: Str) {
  wait(1s)
  tab.click(target)
}

pub fn choose(tab: BrowserTab, names: Str) {
  for name in names.words() { tab.click(witness(name)) }
}

// Asks each of these people about each of the others.
pub fn ask_among(tab: BrowserTab, names: Str) {
  people = names.words().list()
  for place, person in people {
    for other in people[..place] { choose(tab, "{other} {person}") }
  }
}

// Asks questions such as "Ada-Bruno Ada-Cleo".
pub fn ask_pairs(tab: BrowserTab, pairs: Str) { choose(tab, pairs.replace("-", " ")) }

// A cold case's missing pairs, such as "Ada–Bruno".
pub fn missing_in(tab: BrowserTab) -> List<Text> { tab.texts(css(".missing-pairs button")) }

// The pairs in the missing list that show a guess, such as "Finn–Ivo met".
pub fn guesses_in(tab: BrowserTab) -> Text {
  text_of(tab, ".missing-pairs button:has(.guess)").replace(" penciled as", "")
}

// Chooses the two people of a missing pair, and confirms the question.
pub fn spend(tab: BrowserTab, pair: Str) {
  choose(tab, pair.replace("–", " "))
  press(tab, "Ask {pair.replace("–", " about ")}")
}

// Chooses the two people of a missing pair, and presses "Met", "Never met" or "Rub out".
pub fn pencil(tab: BrowserTab, pair: Str, choice: Str) {
  tab.click("Ask")
  choose(tab, pair.replace("–", " "))
  press(tab, choice)
}

// Makes `tab` one that was frozen in the background, and didn't hear of what was saved meanwhile.
// To play that, `other` is in a browser of its own, and its save is slipped in under `tab`.
pub fn miss_saves(tab: BrowserTab, other: BrowserTab) {
  tab.store(:local, slot, other.stored(:local, slot), is_heard: false)
}

pub fn text_of(tab: BrowserTab, selector: Str) -> Text { tab.texts(css(selector)).join(" | ") }

// The times of a bar in the sketch, such as "Ivo's stay".
pub fn times_of(tab: BrowserTab, bar: Str) -> Text { tab.attribute(bar, "aria-valuetext") else "" }

pub fn trace_ring(tab: BrowserTab, names: Str) {
  tab.click("Trace a ring")
  choose(tab, names)
}

pub fn accuse(tab: BrowserTab, name: Str) {
  tab.click("Accuse")
  tab.click("Suspect {name}")
  tab.click("Accuse {name}")
}

// Asks the twelve questions that prove it was Ivo.
pub fn gather_proof(tab: BrowserTab) {
  ask_among(tab, first_ring)
  ask_among(tab, second_ring)
}

pub fn culprit_of(slug: Str) -> Text {
  id = CaseId.parse(slug) else panic("it's a case's name")
  cast_for(id)[deal(id).culprit].title
}

// Does what each hint says, up to the accusation.
pub fn follow_hints(tab: BrowserTab) {
  press(tab, "Hint")
  while text_of(tab, ".speech b") != "You have your proof." {
    press(tab, css(".speech button"))
    press(tab, "Hint")
  }
}
