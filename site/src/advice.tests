// Plays the first case in any order, and checks that whatever the page says to do can be done.
import test_tabs { BrowserTab, css, open_tab }
import ./playing { ask_among, choose, text_of, trace_ring }

with test_tabs

// All the rings that the first case has.
table Loop | names: Str {
  one      | "Ivo Lola Edie Cleo"
  two      | "Ivo Lola Hana Cleo"
  three    | "Ivo Lola Edie Gus"
  four     | "Ivo Lola Hana Gus"
  five     | "Ivo Kofi Edie Gus"
  six      | "Ivo Kofi Hana Gus"
}

// The questions for a `trace` come from a second tab, once the trail has been chosen.
type Step = pin(Loop) | trace(Loop) | trace_everyone | cut(is_culprit: Bool)
type Steps = List<Step> where it.size <= 5

fn take_step(tab: BrowserTab, other: BrowserTab, step: Step) {
  match step {
    :pin(ring) => {
      ask_among(other, ring.names)
      trace_ring(tab, ring.names)
    }
    :trace(ring) => {
      trace_ring(tab, ring.names)
      ask_among(other, ring.names)
    }
    :trace_everyone => {
      choose(other, "Lola Gus")
      trace_ring(tab, "Lola Edie Hana Ivo Kofi Cleo Gus")
    }
    :cut(is_culprit) => tab.click("Cut {if is_culprit { "Ivo" } else { "Gus" }}'s bar in two")
  }
}

fn check_advice(tab: BrowserTab) {
  words = tab.screen()
  trail = tab.texts(css(".witness[aria-pressed=true] .name"))
  suspects = tab.texts(css(".witness:not(:has(.stamp)) .name"))
  is_pinned = tab.texts(css(".rings li")).any(card => trail.all(name => card.contains(name)))
  can_clear_more = Loop.all.any(ring => suspects.any(name => not ring.names.contains(name)))

  expect is_pinned or not words.contains("already pinned")
  expect not is_pinned or not words.contains("Pin this ring")
  expect can_clear_more or not words.contains("Look for one")
  expect can_clear_more or not words.contains("new ring to trace")
  expect suspects == ["Ivo"] or not words.contains("have your proof")
  expect trail.size < 7 or not words.contains("Add another person")
  expect tab.count(css(".lane.cut")) == 0 or not words.contains("Try cutting")
}

test "the page never advises what's impossible, or has been done already" (steps: Steps) {
  set_time_limit(2m)
  (tab, other) = (open_tab("/"), open_tab("/"))
  for step in steps {
    take_step(tab, other, step)
    check_advice(tab)
  }

  is_cut = text_of(tab, ".lane.cut .lane-name") == "Ivo"
  tab.click("Accuse")
  tab.click("Suspect Ivo")
  expect not is_cut or not tab.has_text(css(".caution"), "cut Ivo's bar")
}
