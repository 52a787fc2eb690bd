// The list of cases, and how far each has got.
import json
import test_tabs { css, open_tab }
import ./playing { accuse, choose, open_with, text_of }
import ./shelf { CaseFile }

with test_tabs

test "closing the eighth case lists eight more" {
  tab = open_tab("/?case=bakery-8")
  accuse(tab, tab.texts(css(".witness .name"))[0])
  tab.click("The Bakery, case 8")
  expect tab.count(css(":not(.cold) > .cases a")) == 32 and tab.count(css(".cold a")) == 24
}

test "cold cases are listed apart, in sets of eight up to 40, with any other that was worked on" {
  (closed, listed) = each((0, 8), (7, 8), (8, 16), (32, 40), (40, 40))
  var files = Map<Text, CaseFile>()
  files["cold-door-33"] = CaseFile { moves: [:take_hint] }
  for number in 1..=closed { files["cold-door-{number}"] = CaseFile { best_stars: 1 } }

  tab = open_with(`{"files":` + json.encode(files) + `}`, address: "/?case=door-1")
  tab.click("The Green Door, case 1")
  numbers = List.filled_by(listed, i => "{i + 1}") + if listed < 33 { ["33"] } else { [] }
  expect tab.texts(css(`[aria-label="The Green Door, cold cases"] a b`)) == numbers
  expect tab.count(css(".cases a")) == 5 * 8 + numbers.size
  expect tab.attribute(css(".cases [aria-current]"), "aria-label") == "The Green Door, case 1, new"
  tab.click("The Green Door, cold case 1, {if closed == 0 { "new" } else { "1 star" }}")
  expect tab.address() == "/?case=cold-door-1" and text_of(tab, ".tally") == "3 questions left"
}

test "a case that was begun from a friend's link can be found again in the list" {
  tab = open_tab("/?case=door-343")
  tab.click("Hint")
  tab.visit("/?case=bakery-1")
  choose(tab, "Ivo Gus")
  tab.click("The Bakery, case 1")
  expect text_of(tab, `[aria-label="The Green Door"] a b`) == "1 | 2 | 3 | 4 | 5 | 6 | 7 | 8 | 343"
  tab.click("The Green Door, case 343, begun")
  expect text_of(tab, ".tally") == "1 asked or hinted, par 37"
}

test "any case that has been worked on is listed once, with how far it has got" {
  id = CaseId { queue: each(:bakery, :theater, :door), number: each(1, 8, 9, 343, 9999) }
  tab = open_tab("/?case={id.slug()}")
  name = tab.texts(css(".witness .name"))[0]
  work = each("hint", "sketch", "accusation")
  match work {
    "hint" => tab.click("Hint")
    "sketch" => tab.press_in("{name}'s stay", "right")
    else => accuse(tab, name)
  }

  tab.visit("/?case=bakery-1")
  tab.click("The Bakery, case 1")
  progress = if work == "accusation" { "0 stars" } else { "begun" }
  expect tab.count("{id.queue.title}, case {id.number}, {progress}") == 1
}
