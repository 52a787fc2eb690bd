// Steps that the page tests share. Most suit any case, and the last two groups are for the first
// case and for cold cases.
import json
import test_tabs { BrowserTab, css, open_blank_tab, wait }
import ./cases { CaseId }
import ./cast { cast_for }
import ./dealer { deal }
import ./shelf { CaseFile }

pub const slot = "who-left-the-queue"

// Opens a tab in a browser that already has this save.
pub fn open_with(save: Str, address: Str = "/") -> BrowserTab {
  tab = open_blank_tab()
  tab.store(:local, slot, save)
  tab.visit(address)
  tab
}

// Opens a case whose file is the only one saved.
pub fn open_case_with(slug: Str, file: CaseFile) -> BrowserTab {
  open_with(`{"files":{"` + slug + `":` + json.encode(file) + `}}`, address: "/?case={slug}")
}

// Makes `tab` one that was frozen in the background, and didn't hear of what was saved meanwhile.
// To play that, `other` is in a browser of its own, and its save is slipped in under `tab`.
pub fn miss_saves(tab: BrowserTab, other: BrowserTab) {
  tab.store(:local, slot, other.stored(:local, slot), is_heard: false)
}

pub fn text_of(tab: BrowserTab, selector: Str) -> Text { tab.texts(css(selector)).join(" | ") }

// The times of a bar in the sketch, such as "Ivo's stay".
pub fn times_of(tab: BrowserTab, bar: Str) -> Text { tab.attribute(bar, "aria-valuetext") else "" }

pub fn witness(name: Str) -> Text { css(".witness[aria-label={name}]") }

// A click that comes too late to be the second half of a double press. A quicker one has the page
// look at where the pointer is, which moves the test to Chromium.
pub fn wait_and_click(tab: BrowserTab, target: Str) {
  wait(1s)
  tab.click(target)
}

pub fn choose(tab: BrowserTab, names: Str) {
  for name in names.words() { tab.click(witness(name)) }
}

// Asks each of these people about each of the others.
pub fn ask_among(tab: BrowserTab, names: Str) {
  people = names.words().list()
  for place, person in people {
    for other in people[..place] { choose(tab, "{other} {person}") }
  }
}

// Asks questions such as "Ada-Bruno Ada-Cleo".
pub fn ask_pairs(tab: BrowserTab, pairs: Str) { choose(tab, pairs.replace("-", " ")) }

pub fn trace_ring(tab: BrowserTab, names: Str) {
  tab.click("Trace a ring")
  choose(tab, names)
}

pub fn accuse(tab: BrowserTab, name: Str) {
  tab.click("Accuse")
  tab.click("Suspect {name}")
  tab.click("Accuse {name}")
}

pub fn culprit_of(slug: Str) -> Text {
  id = CaseId.parse(slug) else panic("it's a case's name")
  cast_for(id)[deal(id).culprit].title
}

// Does what each hint says, up to the accusation.
pub fn follow_hints(tab: BrowserTab) {
  wait_and_click(tab, "Hint")
  while text_of(tab, ".speech b") != "You have your proof." {
    wait_and_click(tab, css(".speech button"))
    wait_and_click(tab, "Hint")
  }
}

// Takes hints and pins their rings, until one says something else.
pub fn hint_past_rings(tab: BrowserTab) {
  wait_and_click(tab, "Hint")
  while tab.is_visible("Pin this ring") {
    tab.click("Pin this ring")
    wait_and_click(tab, "Hint")
  }
}

// These are for the first case, bakery-1, whose hidden day is:
//
//     Ivo    9:00-10:40 and 14:20-15:50
//     Kofi  10:30-12:30      Edie  10:50-14:10      Cleo  12:20-14:30
//     Lola  10:30-12:10      Hana  10:50-13:40      Gus   13:00-15:50

// Two rings that share only Ivo.
pub const first_ring = "Ivo Lola Edie Cleo"
pub const second_ring = "Ivo Kofi Hana Gus"

// Asks the twelve questions that prove it was Ivo.
pub fn gather_proof(tab: BrowserTab) {
  ask_among(tab, first_ring)
  ask_among(tab, second_ring)
}

// These are for cold cases.

// In cold-bakery-1, this trail lacks only Hana–Kofi and Cleo–Hana. All four are in bakery-1 too.
pub const short_loop = "Cleo Gus Hana Kofi"

pub const no_fourth = "That isn't on file, and you have no questions left."

// How many real answers the web draws.
pub fn answers_in(tab: BrowserTab) -> Int { tab.count(css(".web :is(.met, .apart)")) }

// A cold case's missing pairs, such as "Ada–Bruno".
pub fn missing_in(tab: BrowserTab) -> List<Text> { tab.texts(css(".missing-pairs button")) }

// The pairs in the missing list that show a guess, such as "Finn–Ivo met".
pub fn guesses_shown(tab: BrowserTab) -> Text {
  text_of(tab, ".missing-pairs button:has(.guess)").replace(" penciled as", "")
}

// Chooses the two people of a missing pair, and confirms the question.
pub fn spend(tab: BrowserTab, pair: Str) {
  choose(tab, pair.replace("–", " "))
  wait_and_click(tab, "Ask {pair.replace("–", " about ")}")
}

// Chooses the two people of a missing pair, and presses "Met", "Never met" or "Rub out".
pub fn pencil(tab: BrowserTab, pair: Str, choice: Str) {
  tab.click("Ask")
  choose(tab, pair.replace("–", " "))
  wait_and_click(tab, choice)
}
