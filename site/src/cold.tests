// Plays cold cases on the page.
import json
import test_tabs { css, open_tab }
import ./answers { Pair }
import ./inquiry { Move }
import ./playing {
  accuse, answers_in, choose, culprit_of, follow_hints, hint_past_rings, missing_in, no_fourth,
  slot, spend, text_of, trace_ring, wait_and_click,
}

with test_tabs

test "a cold case opens with its file, its missing pairs and three questions" {
  (queue, on_file, missing) = each(("bakery", 15, 6), ("theater", 21, 7), ("door", 37, 8))
  tab = open_tab("/?case=cold-{queue}-1")
  expect answers_in(tab) == on_file and text_of(tab, ".fit").ends_with("of {on_file} answers")
  expect missing_in(tab).size == missing and tab.count(css(".web .gap")) == missing
  expect text_of(tab, ".tally") == "3 questions left"
  expect text_of(tab, ".suspects") == "Everyone is a suspect"
}

test "the pairs that are listed and drawn as missing are the file's, less those asked" {
  tab = open_tab("/?case=cold-door-1")
  expect tab.is_visible("The Green Door, cold case 1")
  expect missing_in(tab).join(" ")
    == "Ada–Edie Ada–Hana Ada–Kofi Cleo–Kofi Edie–Finn Finn–Hana Gus–June Hana–June"
  for pair in ["0 3", "0 6", "0 9", "1 9", "3 4", "4 6", "5 8", "6 8"] {
    expect tab.count(css(".gap .dots[data-pair='{pair}']")) == 1
  }

  spend(tab, "Ada–Hana")
  expect not missing_in(tab).has("Ada–Hana") and tab.count(css(".gap [data-pair='0 6']")) == 0
  tab.visit("/?case=door-1")
  expect tab.count(css(".missing-pairs, .gap, .hint-price")) == 0
}

test "choosing a missing pair only offers the question, and a known answer is free" {
  tab = open_tab("/?case=cold-door-2")
  (names, pair) = (tab.texts(css(".witness .name")), missing_in(tab)[0])
  if each(true, false) { tab.click(pair) } else { choose(tab, pair.replace("–", " ")) }
  expect tab.has_text(css(".speech"), "asking spends a question")
  choose(tab, names[0])
  expect text_of(tab, ".tally") == "3 questions left" and answers_in(tab) == 37

  choose(tab, names[2])
  expect text_of(tab, ".finding").starts_with("{names[0]} and {names[2]} ")
  expect text_of(tab, ".tally") == "3 questions left"

  spend(tab, pair)
  expect text_of(tab, ".finding").starts_with(pair.replace("–", " and "))
  expect text_of(tab, ".tally") == "2 questions left" and answers_in(tab) == 38
}

test "there's no fourth question in either tab, after a reload, or from a save with one added" {
  (one, other) = (open_tab("/?case=cold-door-2"), open_tab("/?case=cold-door-2"))
  pairs = missing_in(one)
  spend(one, pairs[0])
  spend(one, pairs[1])
  expect text_of(other, ".tally") == "1 question left"
  one.click(pairs[7])
  spend(other, pairs[2])
  expect one.has_text(css(".speech"), no_fourth) and one.count(css(".speech button")) == 0

  tab = if each(true, false) { one } else { other }
  match each("at once", "reloaded", "tampered with") {
    "at once" => {}
    "reloaded" => tab.reload()
    else => {
      save = tab.stored(:local, slot) else panic("it's saved")
      longer = save.replace("}}]", "}}," + json.encode(Move.ask(Pair(8, 9))) + "]")
      expect longer != save
      tab.store(:local, slot, longer)
      tab.reload()
    }
  }

  choose(tab, pairs[7].replace("–", " "))
  expect tab.has_text(css(".speech"), no_fourth) and tab.count(css(".speech button")) == 0
  expect text_of(tab, ".tally") == "0 questions left" and answers_in(tab) == 40
  expect missing_in(tab) == pairs[3..]
}

test "a hint's sure question is withdrawn once another tab has spent one" {
  (tab, other) = (open_tab("/?case=cold-door-1"), open_tab("/?case=cold-door-1"))
  hint_past_rings(tab)
  expect text_of(tab, ".speech b") == "This is a sure question."
  expect text_of(tab, ".tally") == "3 questions left"
  spend(other, "Ada–Hana")
  expect text_of(tab, ".speech b") == "Choose two people"
  hint_past_rings(tab)
  expect text_of(tab, ".speech b") == "No question is sure now."
    and tab.count(css(".speech button")) == 1
}

test "tracing spends a question only by its button, and with none left the rest still works" {
  tab = open_tab("/?case=cold-door-1")
  spend(tab, "Ada–Hana")
  spend(tab, "Gus–June")
  trace_ring(tab, "Ada Edie Dev Kofi")
  expect text_of(tab, ".speech p")
    == "This could be a ring. It needs 2 more answers. You have 1 question left."
  wait_and_click(tab, "Ask Ada about Edie")
  expect text_of(tab, ".speech")
    == "This could be a ring. It needs 1 more answer. You have no questions left."

  trace_ring(tab, "Dev Edie Ivo Kofi")
  trace_ring(tab, "Dev June Ivo Kofi")
  expect tab.count(css(".rings li")) == 2
  wait_and_click(tab, "Hint")
  expect text_of(tab, ".speech") == "No questions left. You can still pin, sketch and accuse."

  tab.click("Cut Kofi's bar in two")
  expect tab.count("Kofi's second stay") == 1
  accuse(tab, "Kofi")
  expect text_of(tab, ".verdict h2") == "It was Kofi, but you didn't prove it."
}

test "a cold case has its own link, is resumed by itself, and keeps its best stars" {
  tab = open_tab("/?case=cold-door-1")
  for pair in ["Ada–Kofi", "Cleo–Kofi", "Finn–Hana"] { spend(tab, pair) }
  accuse(tab, "Kofi")
  tab.click("Copy link")
  expect (tab.copied() else "").ends_with("/?case=cold-door-1")
  tab.click("Start over")
  expect text_of(tab, ".tally") == "3 questions left" and missing_in(tab).size == 8
  accuse(tab, "Ada")
  tab.visit("/")
  tab.click("The Green Door, cold case 1")
  expect tab.is_visible("The Green Door, cold case 1, 2 stars")
}

test "doing just what the hints say proves a cold case, without the second star" {
  slug = "cold-{each("bakery", "theater", "door")}-{each(1, 40)}"
  tab = open_tab("/?case={slug}")
  follow_hints(tab)
  expect tab.has_text(css(".speech"), "Accuse {culprit_of(slug)}.")
  accuse(tab, culprit_of(slug))
  expect text_of(tab, ".earned b") == "Prove it"
}
