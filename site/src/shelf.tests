// What's saved, and how it's read back.
import test_tabs { css, open_tab }
import ./answers { Pair }
import ./playing {
  accuse, ask_among, choose, first_ring, gather_proof, guesses_shown, missing_in, open_case_with,
  open_with, text_of, times_of, trace_ring,
}

with test_tabs

test "the answers, rings, sketch and verdict outlast a reload" {
  tab = open_tab("/")
  ask_among(tab, first_ring)
  trace_ring(tab, first_ring)
  tab.press_in("Gus's stay", "right")
  tab.reload()
  expect text_of(tab, ".tally b") == "6" and text_of(tab, ".rings li") == "Ivo, Lola, Edie, Cleo"
  expect times_of(tab, "Gus's stay") == "11:15 to 13:15"
  accuse(tab, "Lola")
  tab.reload()
  expect text_of(tab, ".verdict h2") == "It wasn't Lola. It was Ivo."
}

test "each case has its own file, and a half-asked question doesn't follow to another" {
  tab = open_tab("/")
  choose(tab, "Ivo Gus Lola")
  tab.click("The Bakery, case 1")
  expect tab.is_visible("The Bakery, case 1, begun")
  tab.click("The Green Door, case 2, new")
  expect tab.address() == "/?case=door-2" and tab.count(css(".witness")) == 10
  expect text_of(tab, ".tally") == "0 asked, par 37"
  expect text_of(tab, ".speech b") == "Choose two people"
  tab.back()
  expect text_of(tab, ".tally") == "1 asked, par 19"
}

test "the page opens at the case that was last played, unless its address names one" {
  tab = open_tab("/?case=theater-3")
  tab.click("Hint")
  address = each("/", "/?case=nonsense")
  tab.visit(address)
  expect tab.is_visible("The Box Office, case 3")
  expect text_of(tab, ".no-such-case").contains("The Box Office's case 3") == (address != "/")
}

test "starting over clears the case but keeps its best stars, and Next opens a new one" {
  tab = open_tab("/")
  gather_proof(tab)
  accuse(tab, "Ivo")
  tab.click("Start over")
  expect text_of(tab, ".tally b") == "0"
  accuse(tab, "Gus")
  tab.click("Next case")
  tab.click("The Bakery, case 2")
  expect tab.is_visible("The Bakery, case 1, 2 stars") and tab.count(css(".cases .earned")) == 2
}

test "two tabs share a case, and one can't go on once the other has accused" {
  (one, other) = (open_tab("/"), open_tab("/"))
  choose(one, "Ivo")
  choose(other, "Cleo Edie")
  choose(one, "Gus")
  expect text_of(one, ".tally b") == "2" and text_of(other, ".tally b") == "2"
  one.click("Accuse")
  accuse(other, "Gus")
  expect text_of(one, ".verdict h2") == "It wasn't Gus. It was Ivo."
}

test "a saved game that has been tampered with proves nothing" {
  moves: List<Move> = [:pin([4, 6, 1, 0]), :pin([4, 5, 3, 2]), :ask(Pair(3, 99)), :accuse(4)]
  tab = open_case_with("bakery-1", CaseFile { moves, sketch: Timeline { stays: [] } })
  expect text_of(tab, ".verdict h2") == "It was Ivo, but you didn't prove it."
}

test "an old save is judged by today's rules, and keeps the stars that it recorded" {
  // The first paid for a hint after its proof, and the second was called a guess.
  (questions, last_moves, tally) = each(
    (
      "46 14 16 04 06 01 45 34 35 24 25 23",
      `{"pin":[4,6,1,0]},{"pin":[4,5,3,2]},"take_hint",`,
      "12 asked, par 19",
    ),
    ("02 03 04 12 13 16 24 35 45 46 56 06 14 25 34", "", "15 asked, par 19"),
  )
  asks = questions.words()
    .list()
    .map(pair => json.fill(`{"ask":{"low":?,"high":?}}`, pair[0] - '0', pair[1] - '0'))
  moves = asks.join(",") + "," + last_moves + `{"accuse":4}`
  tab = open_with(`{"files":{"bakery-1":{"moves":[` + moves + `],"best_stars":0}}}`)
  expect text_of(tab, ".earned small") == "from your answers | {tally}"
  tab.click("The Bakery, case 1")
  expect tab.is_visible("The Bakery, case 1, 0 stars")
}

test "a save from before there were pencil marks opens as it did" {
  file = `{"moves":[{"ask":{"low":0,"high":3}}]}`
  tab = open_with(`{"files":{"cold-bakery-1":` + file + `},"latest":"cold-bakery-1"}`)
  expect text_of(tab, ".tally") == "2 questions left" and missing_in(tab).size == 5
  expect guesses_shown(tab) == "" and tab.count(css("[data-kind=warning]")) == 0
}

test "the game can be played when nothing can be saved" {
  tab = open_tab("/")
  tab.set_storage_full(true)
  gather_proof(tab)
  accuse(tab, "Ivo")
  expect text_of(tab, ".verdict h2") == "Proved. It was Ivo!"
}
