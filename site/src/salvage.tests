// Damages the save, and checks what's kept and what the player is told.
import test_tabs { BrowserTab, css, open_tab }
import ./playing { accuse, choose, gather_proof, text_of }

with test_tabs

const slot = "who-left-the-queue"

fn save_in(tab: BrowserTab) -> Text { tab.stored(:local, slot) else panic("nothing is saved") }

fn notice_in(tab: BrowserTab) -> Text { text_of(tab, "[data-kind=warning]") }

fn ask_a_question(tab: BrowserTab) { choose(tab, tab.texts(css(".witness .name"))[..2].join(" ")) }

// Whether the list of cases has this entry.
fn is_listed(tab: BrowserTab, entry: Str) -> Bool {
  tab.click(css("nav button:first-child"))
  count = tab.count(entry)
  tab.click("Close")
  count == 1
}

test "a damaged case starts afresh with a notice, and another keeps its stars" {
  tab = open_tab("/")
  gather_proof(tab)
  accuse(tab, "Ivo")
  tab.click("Next case")
  tab.click("Hint")
  damaged = save_in(tab).replace("take_hint", "oops")
  tab.store(:local, slot, damaged, is_heard: each(false, true))
  tab.reload()
  expect is_listed(tab, "The Bakery, case 1, 2 stars") and is_listed(tab, "The Bakery, case 2, new")
  expect notice_in(tab).starts_with("The Bakery's case 2 couldn't be read")

  ask_a_question(tab)
  tab.reload()
  expect text_of(tab, ".tally") == "1 asked, par 19" and notice_in(tab) == ""
  expect is_listed(tab, "The Bakery, case 1, 2 stars")
  expect tab.stored(:local, "{slot}.unread") == damaged
  tab.visit("/?case=bakery-1")
  expect text_of(tab, ".earned b") == "Prove it | …within par"
}

test "a save that can't be read at all starts afresh with a notice, and its text is kept" {
  tab = open_tab("/")
  damaged = each(`{"files":`, `{"files":7}`, "[]", "null", "")
  tab.store(:local, slot, damaged, is_heard: false)
  tab.reload()
  expect notice_in(tab).starts_with("Your saved games couldn't be read")
  ask_a_question(tab)
  expect tab.stored(:local, "{slot}.unread") == damaged
  tab.reload()
  expect text_of(tab, ".tally") == "1 asked, par 19" and notice_in(tab) == ""
}
