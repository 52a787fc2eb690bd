// Damages the save, and checks what's kept and what the player is told.
import json
import test_tabs { BrowserTab, css, open_tab }
import ./answers { Pair }
import ./helpers { two_chains }
import ./playing { accuse, choose, gather_proof, text_of }
import ./shelf { CaseFile }

with test_tabs

const slot = "who-left-the-queue"

fn save_in(tab: BrowserTab) -> Text { tab.stored(:local, slot) else panic("nothing is saved") }

fn notice_in(tab: BrowserTab) -> Text { text_of(tab, "[data-kind=warning]") }

fn ask_a_question(tab: BrowserTab) { choose(tab, tab.texts(css(".witness .name"))[..2].join(" ")) }

// Whether the list of cases has this entry.
fn is_listed(tab: BrowserTab, entry: Str) -> Bool {
  tab.click(css("nav button:first-child"))
  count = tab.count(entry)
  tab.click("Close")
  count == 1
}

test "a damaged case starts afresh with a notice, and another keeps its stars" {
  tab = open_tab("/")
  gather_proof(tab)
  accuse(tab, "Ivo")
  tab.click("Next case")
  tab.click("Hint")
  damaged = save_in(tab).replace("take_hint", "oops")
  tab.store(:local, slot, damaged, is_heard: each(false, true))
  tab.reload()
  expect is_listed(tab, "The Bakery, case 1, 2 stars") and is_listed(tab, "The Bakery, case 2, new")
  expect notice_in(tab).starts_with("The Bakery's case 2 couldn't be read")

  ask_a_question(tab)
  tab.reload()
  expect text_of(tab, ".tally") == "1 asked, par 19" and notice_in(tab) == ""
  expect is_listed(tab, "The Bakery, case 1, 2 stars")
  expect tab.stored(:local, "{slot}.unread") == damaged
  tab.visit("/?case=bakery-1")
  expect text_of(tab, ".earned b") == "Prove it | …within par"
}

test "a save that can't be read at all starts afresh with a notice, and its text is kept" {
  tab = open_tab("/")
  damaged = each(`{"files":`, `{"files":7}`, "[]", "null", "")
  tab.store(:local, slot, damaged, is_heard: false)
  tab.reload()
  expect notice_in(tab).starts_with("Your saved games couldn't be read")
  ask_a_question(tab)
  expect tab.stored(:local, "{slot}.unread") == damaged
  tab.reload()
  expect text_of(tab, ".tally") == "1 asked, par 19" and notice_in(tab) == ""
}

table Damage       | record: Str {
  unknown_move     | `{"moves":["oops"]}`
  half_a_question  | `{"moves":[{"ask":{"low":1}}]}`
  half_a_character | `{"moves":["\ud800"]}`
  repeated_field   | `{"moves":[],"moves":[]}`
  backward_stay    | `{"sketch":{"stays":[{"from":90,"to":30}]}}`
  wordy_stars      | `{"best_stars":"two"}`
  endless_stars    | `{"best_stars":99999999999999999999}`
  no_record        | "null"
}

// How each of The Bakery's first cases is damaged, if it is.
type Damages = List<Damage?> where it.size <= 4

// When the tab comes upon the damage.
type Discovery = on_opening | on_hearing | on_saving

test "whichever cases are damaged, and whenever that's found, just those are lost and named" (
  damages: Damages,
  discovery: Discovery,
) {
  set_time_limit(2m)
  records = List.filled_by(damages.size, i => {
    file = CaseFile { moves: [:ask(Pair(i, 6)), :take_hint], sketch: two_chains, best_stars: i }
    "\"bakery-{i + 1}\":"
      + if damages[i] is some(damage) { "{damage.record}" } else { json.encode(file) }
  })

  text = `{"files":{` + records.join(",") + `}}`
  tab = open_tab("/?case=theater-1")
  tab.store(:local, slot, text, is_heard: discovery == :on_hearing)
  if discovery == :on_opening { tab.reload() }
  is_damaged = damages.any(damage => damage is not none)
  expect (notice_in(tab) != "") == (is_damaged and discovery != :on_saving)

  ask_a_question(tab)
  for i, record in records {
    expect save_in(tab).contains(record) == (damages[i] is none)
    expect notice_in(tab).contains("The Bakery's case {i + 1}") == (damages[i] is not none)
  }

  expect tab.count(css("[data-kind=warning]")) == Int(is_damaged)
  expect (tab.stored(:local, "{slot}.unread") == text) == is_damaged
  tab.reload()
  expect text_of(tab, ".tally b") == "1" and notice_in(tab) == ""
}
