// Damages the save, and checks what's kept and what the player is told.
import json
import test_tabs { BrowserTab, css, open_tab, wait }
import ./answers { Pair }
import ./helpers { two_chains }
import ./playing {
  accuse, ask_among, choose, culprit_of, gather_proof, missing_in, open_with, slot, spend, text_of,
  wait_and_click,
}
import ./shelf { CaseFile }

with test_tabs

fn save_in(tab: BrowserTab) -> Text { tab.stored(:local, slot) else panic("nothing is saved") }

fn notice_in(tab: BrowserTab) -> Text { text_of(tab, "[data-kind=warning]") }

fn ask_a_question(tab: BrowserTab) { choose(tab, tab.texts(css(".witness .name"))[..2].join(" ")) }

// Whether the list of cases has this entry.
fn is_listed(tab: BrowserTab, entry: Str) -> Bool {
  tab.click(css("nav button:first-child"))
  count = tab.count(entry)
  tab.click("Close")
  count == 1
}

test "a damaged case starts afresh with a notice, and another keeps its stars" {
  tab = open_tab("/")
  gather_proof(tab)
  accuse(tab, "Ivo")
  tab.click("Next case")
  wait_and_click(tab, "Hint")
  damaged = save_in(tab).replace("take_hint", "oops")
  tab.store(:local, slot, damaged, is_heard: each(false, true))
  tab.reload()
  expect is_listed(tab, "The Bakery, case 1, 2 stars") and is_listed(tab, "The Bakery, case 2, new")
  expect notice_in(tab).starts_with("The Bakery's case 2 couldn't be read")

  ask_a_question(tab)
  tab.reload()
  expect text_of(tab, ".tally") == "1 asked, par 19" and notice_in(tab) == ""
  expect is_listed(tab, "The Bakery, case 1, 2 stars")
  expect tab.stored(:local, "{slot}.unread") == damaged
  tab.visit("/?case=bakery-1")
  expect text_of(tab, ".earned b") == "Prove it | …within par"
}

test "a damaged cold case is named as cold, and has its file and three questions again" {
  tab = open_tab("/?case=bakery-2")
  ask_among(tab, tab.texts(css(".witness .name")).join(" "))
  accuse(tab, culprit_of("bakery-2"))
  tab.visit("/?case=cold-bakery-2")
  missing = missing_in(tab)
  spend(tab, missing[0])
  damaged = save_in(tab).replace(`"cold-bakery-2":{"moves":[`, `"cold-bakery-2":{"moves":[7,`)
  tab.store(:local, slot, damaged, is_heard: false)
  tab.reload()
  expect notice_in(tab).starts_with("The Bakery's cold case 2 couldn't be read")
  expect text_of(tab, ".tally") == "3 questions left" and missing_in(tab) == missing
  expect is_listed(tab, "The Bakery, case 2, 1 star")
    and is_listed(tab, "The Bakery, cold case 2, new")
}

test "a save that can't be read at all starts afresh with a notice, and its text is kept" {
  tab = open_tab("/")
  damaged = each(`{"files":`, `{"files":7}`, "[]", "null", "")
  tab.store(:local, slot, damaged, is_heard: false)
  tab.reload()
  expect notice_in(tab).starts_with("Your saved games couldn't be read")
  ask_a_question(tab)
  expect tab.stored(:local, "{slot}.unread") == damaged
  tab.reload()
  expect text_of(tab, ".tally") == "1 asked, par 19" and notice_in(tab) == ""
}

table Damage       | record: Str {
  unknown_move     | `{"moves":["oops"]}`
  half_a_question  | `{"moves":[{"ask":{"low":1}}]}`
  half_a_character | `{"moves":["\ud800"]}`
  repeated_field   | `{"moves":[],"moves":[]}`
  backward_stay    | `{"sketch":{"stays":[{"from":90,"to":30}]}}`
  wordy_guess      | `{"guesses":[[{"low":0,"high":1},"yes"]]}`
  wordy_stars      | `{"best_stars":"two"}`
  endless_stars    | `{"best_stars":99999999999999999999}`
  no_record        | "null"
}

// How each of The Bakery's first cases is damaged, if it is.
type Damages = List<Damage?> where it.size <= 4

// When the tab comes upon the damage.
type Discovery = on_opening | on_hearing | on_saving

test "whichever cases are damaged, and whenever that's found, just those are lost and named" (
  damages: Damages,
  discovery: Discovery,
) {
  set_time_limit(5m)
  records = List.filled_by(damages.size, i => {
    file = CaseFile { moves: [:ask(Pair(i, 6)), :take_hint], sketch: two_chains, best_stars: i }
    "\"bakery-{i + 1}\":"
      + if damages[i] is some(damage) { "{damage.record}" } else { json.encode(file) }
  })

  text = `{"files":{` + records.join(",") + `}}`
  tab = open_tab("/?case=theater-1")
  tab.store(:local, slot, text, is_heard: discovery == :on_hearing)
  if discovery == :on_opening { tab.reload() }
  is_damaged = damages.any(damage => damage is not none)
  expect (notice_in(tab) != "") == (is_damaged and discovery != :on_saving)

  ask_a_question(tab)
  for i, record in records {
    expect save_in(tab).contains(record) == (damages[i] is none)
    expect notice_in(tab).contains("The Bakery's case {i + 1}") == (damages[i] is not none)
  }

  expect tab.count(css("[data-kind=warning]")) == Int(is_damaged)
  expect (tab.stored(:local, "{slot}.unread") == text) == is_damaged
  tab.reload()
  expect text_of(tab, ".tally b") == "1" and notice_in(tab) == ""
}

const one_damaged =
  `{"files":{"bakery-2":7,"door-3":{"moves":[{"ask":{"low":0,"high":1}}]}},"latest":"door-3"}`

test "the notice comes at each visit until any step is taken, even one that changes nothing" {
  tab = open_with(one_damaged)
  tab.reload()
  wait(1m)
  expect tab.is_visible("The Green Door, case 3") and notice_in(tab) != ""
  match each("old question", "hint", "sketch") {
    "old question" => ask_a_question(tab)
    "hint" => wait_and_click(tab, "Hint")
    else => tab.press_in("Ada's stay", "right")
  }

  tab.reload()
  expect notice_in(tab) == "" and tab.stored(:local, "{slot}.unread") == one_damaged
}

test "a tab with nothing saved hears of damage, and of the save's removal" {
  tab = open_tab("/?case=door-3")
  tab.store(:local, slot, one_damaged)
  expect text_of(tab, ".tally b") == "1" and notice_in(tab) != ""
  tab.store(:local, slot, none)
  expect text_of(tab, ".tally b") == "0"
}

test "a notice that names a hundred cases fits a phone, and can be dismissed" {
  tab = open_with(`{"files":{` + List.filled_by(100, i => "\"door-{i + 1}\":7").join(",") + `}}`)
  tab.resize(320, 640)
  expect notice_in(tab).contains("case 99 and The Green Door's case 100 couldn't be read")
  expect tab.bounding_box(css("[data-kind=warning]")).y >= 0.0
  tab.click("Dismiss")
  expect notice_in(tab) == ""
}

test "two tabs that open a damaged save both play on from what's left of it" {
  (one, other) = (open_with(one_damaged), open_tab("/"))
  choose(one, "Ada Cleo")
  choose(other, "Ada Dev")
  expect text_of(one, ".tally b") == "3" and text_of(other, ".tally b") == "3"
}

test "a damaged save can be played on, and isn't lost, when nothing can be saved" {
  tab = open_with(one_damaged)
  tab.set_storage_full(true)
  choose(tab, "Ada Cleo Ada Dev")
  expect text_of(tab, ".tally b") == "3" and save_in(tab) == one_damaged
  expect tab.count(css("[data-kind=warning]")) == 1
}

test "damage that belongs to no case loses none" {
  salvaged = salvage(
    each(
      `{"files":{"door-3":{"best_stars":2}},"latest":7}`,
      `{"files":{"door-3":{"best_stars":2},"nonsense":7}}`,
      `{"files":{"door-3":{"best_stars":2},"door-3":7}}`,
    )
  )
  expect salvaged.files.values() == [CaseFile { best_stars: 2 }]
  expect (salvaged.notice else "").starts_with("Part of your save was damaged")
}
