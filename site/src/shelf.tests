import test_tabs { BrowserTab, css, open_tab }
import ./answers { Pair }
import ./playing {
  accuse, ask_among, choose, first_ring, gather_proof, miss_saves, open_case_with, open_with,
  second_ring, slot, text_of, times_of, trace_ring,
}

with test_tabs

test "the answers, rings, sketch and verdict outlast a reload" {
  tab = open_tab("/")
  ask_among(tab, first_ring)
  trace_ring(tab, first_ring)
  tab.press_in("Gus's stay", "right")
  tab.reload()
  expect text_of(tab, ".tally b") == "6" and text_of(tab, ".rings li") == "Ivo, Lola, Edie, Cleo"
  expect times_of(tab, "Gus's stay") == "11:15 to 13:15"
  accuse(tab, "Lola")
  tab.reload()
  expect text_of(tab, ".verdict h2") == "It wasn't Lola. It was Ivo."
}

test "each case has its own file, and a half-asked question doesn't follow to another" {
  tab = open_tab("/")
  choose(tab, "Ivo Gus Lola")
  tab.click("The Bakery, case 1")
  expect tab.is_visible("The Bakery, case 1, begun")
  tab.click("The Green Door, case 2, new")
  expect tab.address() == "/?case=door-2" and tab.count(css(".witness")) == 10
  expect text_of(tab, ".tally") == "0 asked, par 37"
  expect text_of(tab, ".speech b") == "Choose two people"
  tab.back()
  expect text_of(tab, ".tally") == "1 asked, par 19"
}

test "the page opens at the case that was last played, unless its address names one" {
  tab = open_tab("/?case=theater-3")
  tab.click("Hint")
  address = each("/", "/?case=nonsense")
  tab.visit(address)
  expect tab.is_visible("The Box Office, case 3")
  expect text_of(tab, ".no-such-case").contains("The Box Office's case 3") == (address != "/")
}

test "starting over clears the case but keeps its best stars, and Next opens a new one" {
  tab = open_tab("/")
  gather_proof(tab)
  accuse(tab, "Ivo")
  tab.click("Start over")
  expect text_of(tab, ".tally b") == "0"
  accuse(tab, "Gus")
  tab.click("Next case")
  tab.click("The Bakery, case 2")
  expect tab.is_visible("The Bakery, case 1, 2 stars") and tab.count(css(".cases .earned")) == 2
}

test "closing the eighth case lists eight more" {
  tab = open_tab("/?case=bakery-8")
  accuse(tab, tab.texts(css(".witness .name"))[0])
  tab.click("The Bakery, case 8")
  expect tab.count(css(":not(.cold) > .cases a")) == 32 and tab.count(css(".cold a")) == 24
}

test "cold cases are listed apart, in sets of eight up to 40, with any other that was worked on" {
  (closed, listed) = each((0, 8), (7, 8), (8, 16), (32, 40), (40, 40))
  var shelf = Shelf {}
  shelf.files["cold-door-33"] = CaseFile { moves: [:take_hint] }
  for number in 1..=closed {
    shelf.files["cold-door-{number}"] = CaseFile { best_stars: 1 }
  }

  tab = open_with(json.encode(shelf), address: "/?case=door-1")
  tab.click("The Green Door, case 1")
  numbers = List.filled_by(listed, i => "{i + 1}") + if listed < 33 { ["33"] } else { [] }
  expect tab.texts(css(`[aria-label="The Green Door, cold cases"] a b`)) == numbers
  expect tab.count(css(".cases a")) == 5 * 8 + numbers.size
  expect tab.attribute(css(".cases [aria-current]"), "aria-label") == "The Green Door, case 1, new"
  tab.click("The Green Door, cold case 1, {if closed == 0 { "new" } else { "1 star" }}")
  expect tab.address() == "/?case=cold-door-1" and text_of(tab, ".tally") == "3 questions left"
}

test "a case that was begun from a friend's link can be found again in the list" {
  tab = open_tab("/?case=door-343")
  tab.click("Hint")
  tab.visit("/?case=bakery-1")
  choose(tab, "Ivo Gus")
  tab.click("The Bakery, case 1")
  expect text_of(tab, `[aria-label="The Green Door"] a b`) == "1 | 2 | 3 | 4 | 5 | 6 | 7 | 8 | 343"
  tab.click("The Green Door, case 343, begun")
  expect text_of(tab, ".tally") == "1 asked or hinted, par 37"
}

test "any case that has been worked on is listed once, with how far it has got" {
  id = CaseId { queue: each(:bakery, :theater, :door), number: each(1, 8, 9, 343, 9999) }
  tab = open_tab("/?case={id.slug()}")
  name = tab.texts(css(".witness .name"))[0]
  work = each("hint", "sketch", "accusation")
  match work {
    "hint" => tab.click("Hint")
    "sketch" => tab.press_in("{name}'s stay", "right")
    else => accuse(tab, name)
  }

  tab.visit("/?case=bakery-1")
  tab.click("The Bakery, case 1")
  progress = if work == "accusation" { "0 stars" } else { "begun" }
  expect tab.count("{id.queue.title}, case {id.number}, {progress}") == 1
}

test "two tabs share a case, and one can't go on once the other has accused" {
  (one, other) = (open_tab("/"), open_tab("/"))
  choose(one, "Ivo")
  choose(other, "Cleo Edie")
  choose(one, "Gus")
  expect text_of(one, ".tally b") == "2" and text_of(other, ".tally b") == "2"
  one.click("Accuse")
  accuse(other, "Gus")
  expect text_of(one, ".verdict h2") == "It wasn't Gus. It was Ivo."
}

test "a saved game that has been tampered with proves nothing" {
  moves: List<Move> = [:pin([4, 6, 1, 0]), :pin([4, 5, 3, 2]), :ask(Pair(3, 99)), :accuse(4)]
  tab = open_case_with("bakery-1", CaseFile { moves, sketch: Timeline { stays: [] } })
  expect text_of(tab, ".verdict h2") == "It was Ivo, but you didn't prove it."
}

test "an old save is judged by today's rules, and keeps the stars that it recorded" {
  // The first paid for a hint after its proof, and the second was called a guess.
  (questions, last_moves, tally) = each(
    (
      "46 14 16 04 06 01 45 34 35 24 25 23",
      `{"pin":[4,6,1,0]},{"pin":[4,5,3,2]},"take_hint",`,
      "12 asked, par 19",
    ),
    ("02 03 04 12 13 16 24 35 45 46 56 06 14 25 34", "", "15 asked, par 19"),
  )
  asks = questions.words()
    .list()
    .map(pair => json.fill(`{"ask":{"low":?,"high":?}}`, pair[0] - '0', pair[1] - '0'))
  moves = asks.join(",") + "," + last_moves + `{"accuse":4}`
  tab = open_with(`{"files":{"bakery-1":{"moves":[` + moves + `],"best_stars":0}}}`)
  expect text_of(tab, ".earned small") == "from your answers | {tally}"
  tab.click("The Bakery, case 1")
  expect tab.is_visible("The Bakery, case 1, 0 stars")
}

test "the game can be played when nothing can be saved" {
  tab = open_tab("/")
  tab.set_storage_full(true)
  gather_proof(tab)
  accuse(tab, "Ivo")
  expect text_of(tab, ".verdict h2") == "Proved. It was Ivo!"
}

test "a tab that missed another's moves earns only the stars that all the moves deserve" {
  tab = open_tab("/")
  gather_proof(tab)
  other = open_tab("/", browser: "other")
  gather_proof(other)
  has_guessed = each(false, true)
  if has_guessed { accuse(other, "Gus") } else { ask_among(other, "Cleo Edie Gus Hana Kofi Lola") }
  miss_saves(tab, other)

  accuse(tab, "Ivo")
  expect text_of(tab, ".earned b") == if has_guessed { "" } else { "Prove it" }
  tab.click("The Bakery, case 1")
  expect tab.count(css(".cases .earned")) == if has_guessed { 0 } else { 1 }
}

test "a tab that missed the accusation can't change the sketch that was scored" {
  (tab, other) = (open_tab("/"), open_tab("/", browser: "other"))
  choose(other, "Kofi Gus")
  accuse(other, "Ivo")
  miss_saves(tab, other)
  tab.click("Cut Gus's bar in two")
  expect tab.stored(:local, slot) == other.stored(:local, slot)
  expect text_of(tab, ".verdict h2") == "It was Ivo, but you didn't prove it."
}

test "a tab that missed another's sketching changes only the bar that it's asked to" {
  (tab, other) = (open_tab("/"), open_tab("/", browser: "other"))
  other.press_in("Gus's stay", "right")
  other.click("Cut Ivo's bar in two")
  miss_saves(tab, other)
  tab.press_in("Cleo's stay", "right")
  expect times_of(tab, "Cleo's stay") == "9:15 to 11:15"
  expect times_of(tab, "Gus's stay") == "11:15 to 13:15"
  expect times_of(tab, "Ivo's second stay") == "14:15 to 15:00"
}

test "a tab that still shows an old verdict can't wipe the fresh start that another has made" {
  (tab, other) = (open_tab("/"), open_tab("/", browser: "other"))
  accuse(tab, "Gus")
  accuse(other, "Gus")
  other.click("Start over")
  ask_among(other, first_ring)
  miss_saves(tab, other)
  tab.click("Start over")
  expect text_of(tab, ".tally b") == "6"
}

test "a tab that missed a fresh start can't close it on the strength of rings that are gone" {
  (tab, other) = (open_tab("/"), open_tab("/", browser: "other"))
  gather_proof(tab)
  trace_ring(tab, first_ring)
  trace_ring(tab, second_ring)
  accuse(other, "Gus")
  other.click("Start over")
  choose(other, "Ivo Gus")
  miss_saves(tab, other)
  accuse(tab, "Ivo")
  expect text_of(tab, ".verdict h2") == "" and text_of(tab, ".tally b") == "1"
  expect tab.has_text(css(".caution"), "this is only a guess")
  tab.click("Accuse Ivo")
  expect text_of(tab, ".verdict h2") == "It was Ivo, but you didn't prove it."
}

test "a tab that missed some answers gives the hint that follows from them" {
  (tab, other) = (open_tab("/"), open_tab("/", browser: "other"))
  ask_among(other, first_ring)
  miss_saves(tab, other)
  tab.click("Hint")
  expect text_of(tab, ".speech p") == "Cleo, Edie, Lola and Ivo already make a ring."
  expect text_of(tab, ".tally b") == "7"
}

test "a tab that missed a fresh start can ask a question from the old attempt again" {
  (tab, other) = (open_tab("/"), open_tab("/", browser: "other"))
  choose(tab, "Ivo Gus")
  accuse(other, "Gus")
  other.click("Start over")
  miss_saves(tab, other)
  choose(tab, "Ivo Gus")
  tab.reload()
  expect text_of(tab, ".tally b") == "1"
}

// With only two people, steps often touch the same bar.
table Who | title: Str {
  gus     | "Gus"
  ivo     | "Ivo"
}

type Step = ask(Who) | slide(Who) | stretch(Who) | cut(Who) | mend(Who) | accuse | start_over
type Steps = List<Step> where it.size <= 5

// Returns false, and does nothing, if the page doesn't offer this step.
fn take_step(tab: BrowserTab, step: Step) -> Bool {
  if (step == :start_over) != (tab.count(css(".verdict")) > 0) { return false }
  match step {
    :ask(who) => choose(tab, "Kofi {who.title}")
    :slide(who) => tab.press_in("{who.title}'s stay", "left")
    :stretch(who) => tab.press_in("{who.title}'s stay", "shift+right")
    :cut(who) | :mend(who) => {
      is_cut = tab.count("{who.title}'s second stay") > 0
      if is_cut != (step is :mend(_)) { return false }
      tab.click("Cut {who.title}'s bar in two")
    }
    :accuse => accuse(tab, "Ivo")
    :start_over => tab.click("Start over")
  }

  true
}

// All that the player would find on coming back: the words, the answers and the bars.
fn after_reload(tab: BrowserTab) -> List<Text> {
  tab.reload()
  if tab.count(css(".verdict")) > 0 { return [text_of(tab, ".verdict")] }
  bars = ["Gus's stay", "Gus's second stay", "Ivo's stay", "Ivo's second stay"]
  [tab.screen()] + bars.filter(bar => tab.count(bar) > 0).map(bar => times_of(tab, bar))
}

fn asked_about(tab: BrowserTab) -> List<Who> {
  Who.all.filter(
    who => tab.count(css(".witness[aria-label={who.title}][aria-description*=Kofi]")) > 0
  )
}

test "a step in a tab that missed some saves does just what it would in one that heard them" (
  heard: Steps,
  missed: Steps,
  last: Step,
) {
  set_time_limit(5m)
  (tab, other) = (open_tab("/"), open_tab("/", browser: "other"))
  for step in heard { _ = take_step(other, step) }
  tab.store(:local, slot, other.stored(:local, slot))
  for step in missed { _ = take_step(other, step) }
  miss_saves(tab, other)

  // An accusation rests on the answers that were on show, so it isn't made without them.
  held = asked_about(other)
  is_refused = last == :accuse and asked_about(tab).any(who => not held.has(who))
  if take_step(tab, last) {
    if not is_refused { _ = take_step(other, last) }
    expect after_reload(tab) == after_reload(other)
  }
}
