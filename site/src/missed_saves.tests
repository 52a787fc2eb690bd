// Plays in a tab that has missed another's saves. What a hint then costs is in hint_price.tests.
import test_tabs { BrowserTab, css, open_tab }
import ./playing {
  accuse, ask_among, choose, first_ring, gather_proof, guesses_shown, miss_saves, missing_in,
  no_fourth, pencil, second_ring, slot, spend, text_of, times_of, trace_ring, wait_and_click,
}

with test_tabs

test "a tab that missed another's moves earns only the stars that all the moves deserve" {
  tab = open_tab("/")
  gather_proof(tab)
  other = open_tab("/", browser: "other")
  gather_proof(other)
  has_guessed = each(false, true)
  if has_guessed { accuse(other, "Gus") } else { ask_among(other, "Cleo Edie Gus Hana Kofi Lola") }
  miss_saves(tab, other)

  accuse(tab, "Ivo")
  expect text_of(tab, ".earned b") == if has_guessed { "" } else { "Prove it" }
  tab.click("The Bakery, case 1")
  expect tab.count(css(".cases .earned")) == if has_guessed { 0 } else { 1 }
}

test "a tab that missed the accusation can't change the sketch that was scored" {
  (tab, other) = (open_tab("/"), open_tab("/", browser: "other"))
  choose(other, "Kofi Gus")
  accuse(other, "Ivo")
  miss_saves(tab, other)
  tab.click("Cut Gus's bar in two")
  expect tab.stored(:local, slot) == other.stored(:local, slot)
  expect text_of(tab, ".verdict h2") == "It was Ivo, but you didn't prove it."
}

test "a tab that missed another's sketching changes only the bar that it's asked to" {
  (tab, other) = (open_tab("/"), open_tab("/", browser: "other"))
  other.press_in("Gus's stay", "right")
  other.click("Cut Ivo's bar in two")
  miss_saves(tab, other)
  tab.press_in("Cleo's stay", "right")
  expect times_of(tab, "Cleo's stay") == "9:15 to 11:15"
  expect times_of(tab, "Gus's stay") == "11:15 to 13:15"
  expect times_of(tab, "Ivo's second stay") == "14:15 to 15:00"
}

test "a tab that still shows an old verdict can't wipe the fresh start that another has made" {
  (tab, other) = (open_tab("/"), open_tab("/", browser: "other"))
  accuse(tab, "Gus")
  accuse(other, "Gus")
  other.click("Start over")
  ask_among(other, first_ring)
  miss_saves(tab, other)
  tab.click("Start over")
  expect text_of(tab, ".tally b") == "6"
}

test "a tab that missed a fresh start can't close it on the strength of rings that are gone" {
  (tab, other) = (open_tab("/"), open_tab("/", browser: "other"))
  gather_proof(tab)
  trace_ring(tab, first_ring)
  trace_ring(tab, second_ring)
  accuse(other, "Gus")
  other.click("Start over")
  choose(other, "Ivo Gus")
  miss_saves(tab, other)
  accuse(tab, "Ivo")
  expect text_of(tab, ".verdict h2") == "" and text_of(tab, ".tally b") == "1"
  expect tab.has_text(css(".caution"), "this is only a guess")
  tab.click("Accuse Ivo")
  expect text_of(tab, ".verdict h2") == "It was Ivo, but you didn't prove it."
}

test "a tab that missed some answers gives the hint that follows from them" {
  (tab, other) = (open_tab("/"), open_tab("/", browser: "other"))
  ask_among(other, first_ring)
  miss_saves(tab, other)
  tab.click("Hint")
  expect text_of(tab, ".speech p") == "Cleo, Edie, Lola and Ivo already make a ring."
  expect text_of(tab, ".tally b") == "7"
}

test "a tab that missed a fresh start can ask a question from the old attempt again" {
  (tab, other) = (open_tab("/"), open_tab("/", browser: "other"))
  choose(tab, "Ivo Gus")
  accuse(other, "Gus")
  other.click("Start over")
  miss_saves(tab, other)
  choose(tab, "Ivo Gus")
  tab.reload()
  expect text_of(tab, ".tally b") == "1"
}

test "a tab that missed the third question can't spend a fourth" {
  tab = open_tab("/?case=cold-door-2")
  other = open_tab("/?case=cold-door-2", browser: "other")
  pairs = missing_in(tab)
  tab.click(pairs[7])
  for pair in pairs[..3] { spend(other, pair) }
  miss_saves(tab, other)
  wait_and_click(tab, css(".speech button"))
  expect tab.has_text(css(".speech"), no_fourth) and missing_in(tab) == pairs[3..]
}

test "a tab that missed a fresh start doesn't spend a question on hearing an old answer again" {
  tab = open_tab("/?case=cold-door-1")
  other = open_tab("/?case=cold-door-1", browser: "other")
  spend(tab, "Ada–Edie")
  accuse(other, "Ada")
  other.click("Start over")
  miss_saves(tab, other)
  choose(tab, "Ada Edie")
  expect text_of(tab, ".tally") == "3 questions left" and tab.is_visible("Ask Ada about Edie")
}

test "a tab that missed some saves pencils in the newest, unless the pair or the case is settled" {
  (tab, other) =
    (open_tab("/?case=cold-bakery-1"), open_tab("/?case=cold-bakery-1", browser: "other"))
  tab.click("Finn–Ivo")
  pencil(other, "Cleo–Hana", "Never met")
  missed = each("a guess", "the answer", "the accusation")
  if missed == "the answer" { spend(other, "Finn–Ivo") }
  if missed == "the accusation" { accuse(other, "Gus") }
  miss_saves(tab, other)
  wait_and_click(tab, "Met")
  if missed == "a guess" {
    expect guesses_shown(tab) == "Cleo–Hana never met | Finn–Ivo met"
  } else {
    expect tab.stored(:local, slot) == other.stored(:local, slot)
    expect text_of(tab, ".finding") != "" and tab.count(css(".choices")) == 0
  }
}

// With only two people, steps often touch the same bar.
table Who | title: Str {
  gus     | "Gus"
  ivo     | "Ivo"
}

type Step = ask(Who) | slide(Who) | stretch(Who) | cut(Who) | mend(Who) | accuse | start_over
type Steps = List<Step> where it.size <= 5

// Returns false, and does nothing, if the page doesn't offer this step.
fn take_step(tab: BrowserTab, step: Step) -> Bool {
  if (step == :start_over) != (tab.count(css(".verdict")) > 0) { return false }
  match step {
    :ask(who) => choose(tab, "Kofi {who.title}")
    :slide(who) => tab.press_in("{who.title}'s stay", "left")
    :stretch(who) => tab.press_in("{who.title}'s stay", "shift+right")
    :cut(who) | :mend(who) => {
      is_cut = tab.count("{who.title}'s second stay") > 0
      if is_cut != (step is :mend(_)) { return false }
      tab.click("Cut {who.title}'s bar in two")
    }
    :accuse => accuse(tab, "Ivo")
    :start_over => tab.click("Start over")
  }

  true
}

// All that the player would find on coming back: the words, the answers and the bars.
fn after_reload(tab: BrowserTab) -> List<Text> {
  tab.reload()
  if tab.count(css(".verdict")) > 0 { return [text_of(tab, ".verdict")] }
  bars = ["Gus's stay", "Gus's second stay", "Ivo's stay", "Ivo's second stay"]
  [tab.screen()] + bars.filter(bar => tab.count(bar) > 0).map(bar => times_of(tab, bar))
}

fn asked_about(tab: BrowserTab) -> List<Who> {
  Who.all.filter(
    who => tab.count(css(".witness[aria-label={who.title}][aria-description*=Kofi]")) > 0
  )
}

test "a step in a tab that missed some saves does just what it would in one that heard them" (
  heard: Steps,
  missed: Steps,
  last: Step,
) {
  set_time_limit(5m)
  (tab, other) = (open_tab("/"), open_tab("/", browser: "other"))
  for step in heard { _ = take_step(other, step) }
  tab.store(:local, slot, other.stored(:local, slot))
  for step in missed { _ = take_step(other, step) }
  miss_saves(tab, other)

  // An accusation rests on the answers that were on show, so it isn't made without them.
  held = asked_about(other)
  is_refused = last == :accuse and asked_about(tab).any(who => not held.has(who))
  if take_step(tab, last) {
    if not is_refused { _ = take_step(other, last) }
    expect after_reload(tab) == after_reload(other)
  }
}
