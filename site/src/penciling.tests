// Pencils guesses in on the page. Unless it says otherwise, a test plays cold-bakery-1.
import random
import test_tabs { BrowserTab, css, open_tab, wait }
import ./answers { Pair }
import ./cases { CaseId }
import ./dealer { deal }
import ./playing {
  accuse, choose, follow_hints, guesses_shown, missing_in, open_case_with, pencil, short_loop,
  spend, text_of, trace_ring, wait_and_click, witness,
}
import ./shelf { CaseFile }

with test_tabs

const slug = "cold-bakery-1"
const address = "/?case={slug}"

const mystery = deal(CaseId { queue: :bakery, number: 1, is_cold: true })

fn fit_in(tab: BrowserTab) -> Text {
  text_of(tab, ".fit").replace("Fits ", "").replace(" answers", "")
}

test "guesses are free, stay in the missing list, and can be changed and rubbed out" {
  tab = open_tab(address)
  unmarked = missing_in(tab)
  expect unmarked.join(" ") == "Cleo–Hana Finn–Ivo Finn–Kofi Gus–Lola Hana–Kofi Hana–Lola"
  expect fit_in(tab) == "6 of 15" and tab.count(css(".clash")) == 9
  pencil(tab, "Cleo–Hana", "Never met")
  pencil(tab, "Finn–Ivo", "Met")
  expect text_of(tab, ".tally") == "3 questions left" and missing_in(tab).size == 6
  expect guesses_shown(tab) == "Cleo–Hana never met | Finn–Ivo met"
  expect text_of(tab, ".choices [aria-pressed=true]") == "Met"
  expect fit_in(tab) == "7 of 17" and text_of(tab, ".pencil-count") == "2 of the 17 in pencil"
  expect tab.count(css(".clash")) == 10 and tab.count(css(".clash.gap .pencil-tag")) == 1

  wait_and_click(tab, "Never met")
  expect guesses_shown(tab) == "Cleo–Hana never met | Finn–Ivo never met"
  expect fit_in(tab) == "8 of 17"
    and tab.count(css(".clash")) == 9
    and tab.count(css(".pencil-tag")) == 0
  wait_and_click(tab, "Rub out")
  expect guesses_shown(tab) == "Cleo–Hana never met" and tab.is_disabled("Rub out")
  expect fit_in(tab) == "7 of 16"
  wait_and_click(tab, "Met")
  wait_and_click(tab, "Rub out all")
  expect missing_in(tab) == unmarked and text_of(tab, ".tally") == "3 questions left"
  expect fit_in(tab) == "6 of 15" and text_of(tab, ".pencil-count") == ""
  expect tab.has_text(css(".hint-price"), "forfeits the second star")
}

test "the real answer replaces a guess, and a pair that has one can't be penciled" {
  tab = open_tab(address)
  pencil(tab, "Hana–Kofi", "Never met")
  expect fit_in(tab) == "7 of 16" and tab.count(css(".choices")) == 1
  wait_and_click(tab, "Ask Hana about Kofi")
  expect text_of(tab, ".finding") == "Hana and Kofi met." and guesses_shown(tab) == ""
  expect text_of(tab, ".tally") == "2 questions left" and fit_in(tab) == "6 of 16"
  choose(tab, each("Hana Kofi", "Cleo Gus"))
  expect tab.count(css(".finding")) == 1 and tab.count(css(".penciling button")) == 0
}

test "a pair can be penciled with no questions left" {
  tab = open_tab(address)
  for pair in ["Cleo–Hana", "Finn–Ivo", "Hana–Lola"] { spend(tab, pair) }
  expect fit_in(tab) == "6 of 18"
  pencil(tab, "Gus–Lola", "Met")
  expect fit_in(tab) == "6 of 19"
  expect guesses_shown(tab) == "Gus–Lola met" and text_of(tab, ".tally") == "0 questions left"
}

test "a case's tabs share its guesses, which outlast a reload and stay out of other cases" {
  (one, other) = (open_tab(address), open_tab(address))
  pencil(one, "Cleo–Hana", "Never met")
  pencil(other, "Finn–Ivo", "Met")
  tab = if each(true, false) { one } else { other }
  if each(false, true) { tab.reload() }
  expect guesses_shown(tab) == "Cleo–Hana never met | Finn–Ivo met"
  tab.click("The Bakery, cold case 1")
  expect tab.is_visible("The Bakery, cold case 1, begun")
  tab.click("The Bakery, cold case 2, new")
  expect guesses_shown(tab) == "" and missing_in(tab).size == 6
}

test "starting over rubs the guesses out" {
  tab = open_tab(address)
  pencil(tab, "Finn–Ivo", "Met")
  accuse(tab, "Gus")
  tab.click("Start over")
  expect guesses_shown(tab) == "" and fit_in(tab) == "6 of 15"
}

test "an ordinary case asks at once, and has no pencil" {
  tab = open_tab("/?case=bakery-1")
  choose(tab, "Cleo Lola")
  expect text_of(tab, ".tally b") == "1" and text_of(tab, ".finding") == "Cleo and Lola never met."
  expect not tab.screen().lower_ascii().contains("pencil") and tab.count(css(".penciling")) == 0
}

test "guesses last for the visit when nothing can be saved" {
  tab = open_tab(address)
  tab.set_storage_full(true)
  pencil(tab, "Cleo–Hana", "Never met")
  pencil(tab, "Finn–Ivo", "Met")
  expect guesses_shown(tab) == "Cleo–Hana never met | Finn–Ivo met"
}

test "the web draws a guess in pencil, in place of its pair's dots, and says so in words" {
  tab = open_tab(address)
  pencil(tab, "Cleo–Hana", "Never met")
  pencil(tab, "Hana–Kofi", "Met")
  expect tab.count(css(".gap:has([data-pair='0 3']) .crosses")) == 1
  expect tab.count(css(".gap:has([data-pair='3 5']) .waves")) == 1
  expect tab.count(css(".gap .pencil-line")) == 2 and tab.count(css(".gap .dots")) == 4
  expect tab.count(css(".web :is(.met, .apart)")) == 15 and tab.count(css(".in-pencil")) == 1
  expect tab.attribute(witness("Hana"), "aria-description")
    == "Met Gus. Never met Finn and Ivo. In pencil, met Kofi. In pencil, never met Cleo."

  choose(tab, "Hana")
  expect text_of(tab, ".witness:has(.mark.penciled) .name") == "Cleo | Kofi"
  expect text_of(tab, ".witness:has(.mark:is(.yes, .no)) .name") == "Finn | Gus | Ivo"
  expect text_of(tab, ".witness:has(.mark.unasked) .name") == "Lola"

  choose(tab, "Kofi")
  wait_and_click(tab, "Ask Hana about Kofi")
  expect tab.count(css(".gap .waves")) == 0 and tab.count(css(".met[data-pair='3 5']")) == 1
}

test "the sketch's red line, ticks and advice go by a guess, and say that it's one" {
  tab = open_tab(address)
  pencil(tab, "Finn–Kofi", "Never met")
  pencil(tab, "Finn–Ivo", "Met")
  tab.focus("Finn's stay")
  expect text_of(tab, ".advice") == "In pencil, Finn and Ivo met, so their bars should overlap."
  expect text_of(tab, ".lane:has(.relation.penciled.met) .lane-name") == "Ivo"
  expect text_of(tab, ".lane:has(.relation.penciled:not(.met)) .lane-name") == "Kofi"
  expect text_of(tab, ".lane:has(.relation:not(.penciled)) .lane-name")
    == "Cleo | Gus | Hana | Lola"
  dots = tab.bounding_boxes(css(".clash:has(.pencil-tag) > circle"))
  expect dots.size == 2 and dots[0].overlaps(tab.bounding_box("Finn's stay"))
  expect dots[1].overlaps(tab.bounding_box("Ivo's stay"))

  tab.focus("Gus's stay")
  expect text_of(tab, ".advice") == "Gus and Ivo met, so their bars should overlap."
}

test "a sketch of the real day fits a right guess, and not a wrong one" {
  tab = open_case_with(slug, CaseFile { sketch: mystery.day })
  pencil(tab, "Hana–Kofi", "Met")
  expect text_of(tab, ".advice")
    == "Every answer so far fits this sketch, including those in pencil."
  wait_and_click(tab, "Never met")
  expect text_of(tab, ".advice")
    == "In pencil, Hana and Kofi never met, so their bars shouldn't overlap."
}

test "when no unbroken waits fit, the sketch says whether that's down to the pencil" {
  // This file fits unbroken waits, and no case's true answers all do.
  tab = open_tab("/?case=cold-bakery-2")
  day = deal(CaseId { queue: :bakery, number: 2, is_cold: true }).day
  names = tab.texts(css(".witness .name"))
  expect text_of(tab, ".advice b") == ""
  for pair in missing_in(tab) {
    people = pair.split_text("–").list().filter_map(name => names.find(name))
    pencil(tab, pair, if day.met(people[0], people[1]) { "Met" } else { "Never met" })
  }

  expect text_of(tab, ".advice b")
    == "With your pencil marks, no unbroken waits can fit these answers."
  tab.visit(address)
  pencil(tab, "Finn–Ivo", "Met")
  expect text_of(tab, ".advice b") == "No unbroken waits can fit these answers."
}

test "a saved guess at a pair that isn't missing is ignored" {
  pairs = [Pair(0, 2), Pair(3, 99), Pair(-1, 0), Pair(4, 4), Pair { low: 3, high: 0 }, Pair(1, 4)]
  tab = open_case_with(slug, CaseFile { guesses: Map.of(pairs, pair => (pair, false)) })
  expect guesses_shown(tab) == "Finn–Ivo never met" and fit_in(tab) == "7 of 16"
}

test "a trail goes by guesses, doesn't ask for them, and says when it rests on one" {
  tab = open_tab(address)
  trace_ring(tab, short_loop)
  expect text_of(tab, ".speech p")
    == "This could be a ring. It needs 2 more answers. You have 3 questions left."
  pencil(tab, "Cleo–Hana", "Never met")
  trace_ring(tab, short_loop)
  expect text_of(tab, ".speech p")
    == "This could be a ring. It needs 1 more answer. It rests on Cleo–Hana in pencil. You have 3 questions left."
  expect text_of(tab, ".speech button") == "Ask Hana about Kofi"

  pencil(tab, "Cleo–Hana", "Met")
  trace_ring(tab, short_loop)
  expect text_of(tab, ".speech p")
    .starts_with("In pencil, Cleo and Hana met, which cuts across the loop.")
  pencil(tab, "Cleo–Hana", "Rub out")
  pencil(tab, "Hana–Kofi", "Never met")
  trace_ring(tab, short_loop)
  expect text_of(tab, ".speech p")
    .starts_with("In pencil, Hana and Kofi never met, so they can't be neighbors.")
  trace_ring(tab, "Hana Gus Cleo Kofi")
  expect text_of(tab, ".speech p")
    .starts_with("In pencil, Hana and Kofi never met, so the loop isn't closed.")
  trace_ring(tab, "Hana Kofi Gus")
  expect text_of(tab, ".speech b") == "Gus and Hana met," and tab.count(css(".choices")) == 0
}

test "a ring in pencil says whom it would clear, and is pinned only once it's real" {
  tab = open_tab(address)
  pencil(tab, "Finn–Kofi", "Met")
  pencil(tab, "Gus–Lola", "Met")
  trace_ring(tab, "Cleo Gus Finn Kofi")
  expect text_of(tab, ".speech")
    == "That's a ring in pencil. It would clear Hana, Ivo and Lola, but can't be pinned while it rests on your guess at Finn–Kofi."
  expect tab.count(css(".stamp, .rings li, .speech button")) == 0

  trace_ring(tab, "Cleo Gus Ivo Kofi")
  trace_ring(tab, "Cleo Gus Finn Kofi")
  expect tab.has_text(css(".speech"), "It would clear Ivo, but")
  spend(open_tab(address), "Finn–Kofi")
  tab.click("Pin this ring")
  expect text_of(tab, ".suspects") == "Still suspected: Cleo, Gus and Kofi"
}

test "a trail's questions can be penciled one by one" {
  tab = open_tab(address)
  trace_ring(tab, short_loop)
  expect text_of(tab, ".penciling p") == "Pencil in Hana–Kofi"
  wait_and_click(tab, "Met")
  expect guesses_shown(tab) == "Hana–Kofi met"
    and text_of(tab, ".penciling p") == "Pencil in Cleo–Hana"
  wait_and_click(tab, "Met")
  expect text_of(tab, ".speech b") == "In pencil, Cleo and Hana met,"
  wait_and_click(tab, "Never met")
  expect text_of(tab, ".speech p").ends_with("your guesses at Hana–Kofi and Cleo–Hana.")
  expect text_of(tab, ".tally") == "3 questions left"
}

test "guesses that would make a proof, even right ones, prove nothing" {
  tab = open_case_with(slug, CaseFile { guesses: mystery.truth.known })
  expect tab.count(css(".guess")) == 6 and tab.count(css(".stamp")) == 0
  tab.click("Accuse")
  tab.click("Suspect Kofi")
  expect text_of(tab, ".caution").ends_with("this is only a guess. Pencil marks don't count here.")
  tab.click("Accuse Kofi")
  expect text_of(tab, ".verdict h2") == "It was Kofi, but you didn't prove it."
  expect text_of(tab, ".earned b") == "" and tab.has_text(css(".stars"), "0 hints taken")
}

test "wrong guesses change no hint, and cost no star" {
  lies =
    Map.of(mystery.truth.known.keys(), pair => (pair, not mystery.day.met(pair.low, pair.high)))
  tab = open_case_with(slug, CaseFile { sketch: mystery.day, guesses: lies })
  plain = open_tab(address, browser: "other")
  while text_of(tab, ".speech b") != "You have your proof." {
    for both in [tab, plain] {
      if both.count(css(".speech button")) == 1 { wait_and_click(both, css(".speech button")) }
      wait_and_click(both, "Hint")
    }

    expect text_of(tab, ".speech") == text_of(plain, ".speech")
    expect tab.count(css(".choices")) == Int(text_of(tab, ".speech button").starts_with("Ask"))
  }

  expect tab.count(css(".pencil-tag")) >= 3
  tab.click("Accuse")
  tab.click("Suspect Kofi")
  expect tab.has_text(css(".caution"), "your sketch fits every answer. Pencil marks don't count")
  tab.click("Accuse Kofi")
  expect text_of(tab, ".earned b") == "Prove it | …and sketch it"
}

// Four of the missing pairs. Each really met, and has bars that start apart.
table Gap   | title: Str {
  cleo_hana | "Cleo–Hana"
  finn_ivo  | "Finn–Ivo"
  gus_lola  | "Gus–Lola"
  hana_kofi | "Hana–Kofi"
}

type Step = guess(Gap, met: Bool) | rub_out(Gap) | rub_out_all | ask(Gap) | start_over | reload

const all_steps: List<Step> = Gap.all.flat_map(gap => [
  Step.guess(gap, true),
  Step.guess(gap, false),
  Step.rub_out(gap),
  Step.ask(gap),
]) + [Step.rub_out_all, Step.start_over, Step.reload]

test "whatever two tabs do by turns, both show what a plain model of the pencil says" {
  set_time_limit(3m)
  (one, other) = (open_tab(address), open_tab(address))
  var rng = random.new(each(1..=8)), guessed = Map<Gap, Bool>(), asked = Set<Gap>()
  for _ in 0..25 {
    (tab, step) = (if rng.chance(0.5) { one } else { other }, all_steps[rng.below(all_steps.size)])
    match step {
      :guess(gap, met) => if not asked.has(gap) {
        pencil(tab, gap.title, if met { "Met" } else { "Never met" })
        guessed[gap] = met
      }
      :rub_out(gap) => if guessed.swap_remove(gap) is not none { pencil(tab, gap.title, "Rub out") }
      :rub_out_all => if not guessed.is_empty() {
        wait_and_click(tab, "Rub out all")
        guessed.clear()
      }
      :ask(gap) => if not asked.has(gap) and asked.size < 3 {
        spend(tab, gap.title)
        asked.add(gap)
        _ = guessed.swap_remove(gap)
      }
      :start_over => {
        accuse(tab, "Gus")
        tab.click("Start over")
        guessed.clear()
        asked.clear()
      }
      :reload => tab.reload()
    }

    listed = Gap.all.filter_map(
      gap => guessed.get(gap).map(met => "{gap.title} {if met { "met" } else { "never met" }}")
    )
    fitting = 6 + guessed.count((_, met) => not met)
    for shown in [one, other] {
      expect guesses_shown(shown) == listed.join(" | ") and missing_in(shown).size == 6 - asked.size
      expect fit_in(shown) == "{fitting} of {15 + asked.size + guessed.size}"
      expect text_of(shown, ".tally b") == "{3 - asked.size}"
      expect shown.has_text(css(".hint-price"), "forfeits the second star")
    }
  }
}

test "at any width, every pair can be penciled without moving a button" {
  set_time_limit(3m)
  tab = open_tab("/?case=cold-door-1")

  // The window is tall enough that no click has to scroll it.
  tab.resize(each(320, 390, 550, 900, 1220), 1200)
  buttons = css(".missing-pairs button, .choices button, .speech button")
  for pair in missing_in(tab) {
    tab.click(pair)
    before = tab.bounding_boxes(buttons)
    wait_and_click(tab, "Never met")
    expect tab.bounding_boxes(buttons) == before
    expect not tab.overflows_horizontally(css(".penciling"))
  }

  expect tab.count(css(".guess")) == 8 and not tab.overflows_horizontally(css("html"))
}

test "on a phone, no Cleared stamp covers the key to the pencil's lines" {
  set_time_limit(3m)
  tab = open_tab("/?case=cold-{each("bakery", "theater", "door")}-1")
  follow_hints(tab)
  pencil(tab, missing_in(tab)[0], "Met")
  tab.click("Ask")
  tab.resize(320, 740)
  wait(1s)
  (lines, stamps) = (tab.bounding_boxes(css(".in-pencil i")), tab.bounding_boxes(css(".stamp")))
  expect lines.size == 2 and not stamps.any(stamp => lines.any(line => line.overlaps(stamp)))
}
