// Compares what the page says that a hint costs with what pressing Hint does.
import random
import test_tabs { BrowserTab, css, open_tab, role, wait }
import ./playing {
  accuse, choose, first_ring, follow_hints, gather_proof, miss_saves, second_ring, slot, spend,
  text_of, trace_ring, wait_and_click,
}

with test_tabs

fn price_in(tab: BrowserTab) -> Text { tab.attribute("Hint", "data-tip") else "" }

test "hints lead to a ring, and each costs one question however often it's shown" {
  tab = open_tab("/")
  choose(tab, "Ivo Lola Lola Edie Edie Cleo Cleo Ivo Ivo Edie")
  wait_and_click(tab, "Hint")
  wait_and_click(tab, "Hint")
  expect text_of(tab, ".tally") == "6 asked or hinted, par 19"
  expect tab.attribute(css(".glow"), "data-pair") == "0 6"
  wait_and_click(tab, "Ask Cleo about Lola")
  wait_and_click(tab, "Hint")
  tab.click("Pin this ring")
  expect text_of(tab, ".rings li") == "Cleo, Edie, Lola, Ivo"
  expect text_of(tab, ".tally b") == "8"
}

test "in an ordinary case, the tooltip says that seeing a hint again is free" {
  tab = open_tab("/?case=bakery-1")
  for _ in 0..2 {
    wait_and_click(tab, "Hint")
    expect text_of(tab, ".tally b") == "1" and price_in(tab) == "This hint is free"
  }

  choose(tab, "Cleo Gus")
  expect text_of(tab, ".tally b") == "2" and price_in(tab) == "A hint counts as a question"
}

test "the hint is free once the pinned rings leave one suspect, and not before" {
  tab = open_tab("/")
  gather_proof(tab)
  trace_ring(tab, first_ring)
  has_both = each(true, false)
  if has_both { trace_ring(tab, second_ring) }
  expect (tab.attribute("Hint", "data-tip") == "This hint is free") == has_both
  wait_and_click(tab, "Hint")
  expect (text_of(tab, ".speech b") == "You have your proof.") == has_both
  tally = if has_both { "12 asked, par 19" } else { "13 asked or hinted, par 19" }
  expect text_of(tab, ".tally") == tally
  tab.reload()
  expect text_of(tab, ".tally") == tally
}

test "a cold case says what a hint costs before it's taken" {
  tab = open_tab("/?case=cold-door-1")
  expect text_of(tab, ".hint-price") == "A hint spends no question, but forfeits the second star."
  wait_and_click(tab, "Hint")
  expect text_of(tab, ".hint-price") == "The second star is forfeit, so more hints cost nothing."
}

test "a hint that only says to accuse doesn't forfeit the second star" {
  tab = open_tab("/?case=cold-door-1")
  for pair in ["Ada–Kofi", "Cleo–Kofi", "Finn–Hana"] { spend(tab, pair) }
  for ring in ["Ada June Dev Kofi", "Cleo Finn Hana Kofi Ivo"] { trace_ring(tab, ring) }
  wait_and_click(tab, "Hint")
  expect text_of(tab, ".speech b") == "You have your proof."
  accuse(tab, "Kofi")
  expect text_of(tab, ".earned b") == "Prove it | …without hints"
  expect tab.has_text(css(".stars"), "0 hints taken")
}

test "with no questions left, a hint is free once no ring would clear a suspect" {
  tab = open_tab("/?case=cold-door-1")
  for pair in ["Ada–Hana", "Gus–June", "Ada–Edie"] { spend(tab, pair) }
  trace_ring(tab, "Dev Edie Ivo Kofi")
  expect tab.has_text(css(".hint-price"), "forfeits the second star")
  trace_ring(tab, "Dev June Ivo Kofi")
  expect text_of(tab, ".hint-price") == "This hint is free."
  wait_and_click(tab, "Hint")
  expect text_of(tab, ".speech b") == "No questions left."
  expect not (tab.stored(:local, slot) else "take_hint").contains("take_hint")
}

test "a tooltip that's open goes when another tab changes the price, and comes back with the new one" {
  (tab, other) = (open_tab("/?case=bakery-1"), open_tab("/?case=bakery-1"))
  wait_and_click(other, "Hint")
  if each(true, false) { tab.hover("Hint") } else { tab.press_in("Trace a ring", "tab") }
  wait(1s)
  expect tab.texts(role(:tooltip)) == ["This hint is free"]
  choose(other, "Cleo Gus")
  wait(1s)
  expect tab.texts(role(:tooltip)).is_empty()
  tab.hover("Accuse")
  tab.hover("Hint")
  wait(1s)
  expect tab.texts(role(:tooltip)) == ["A hint counts as a question"]
}

test "a repeated hint is refused if a missed question has ended it, and the next press pays" {
  (tab, other) = (open_tab("/?case=bakery-1"), open_tab("/?case=bakery-1", browser: "other"))
  wait_and_click(tab, "Hint")
  other.store(:local, slot, tab.stored(:local, slot))
  choose(other, "Cleo Gus")
  miss_saves(tab, other)
  wait_and_click(tab, "Hint")
  expect text_of(tab, ".speech b") == "No hint was taken." and text_of(tab, ".tally b") == "2"
  expect text_of(tab, ".hint-price") == "A hint counts as a question."
  wait_and_click(tab, "Hint")
  expect text_of(tab, ".speech button") == "Ask Cleo about Edie" and text_of(tab, ".tally b") == "3"
  expect tab.count(css(".hint-price")) == 0
}

test "a tab that missed a fresh start takes no hint that it had said was free" {
  (tab, other) =
    (open_tab("/?case=cold-bakery-1"), open_tab("/?case=cold-bakery-1", browser: "other"))
  if each(true, false) {
    follow_hints(tab)
    expect text_of(tab, ".hint-price") == "This hint is free."
  } else {
    wait_and_click(tab, "Hint")
    expect text_of(tab, ".hint-price") == "The second star is forfeit, so more hints cost nothing."
  }

  other.store(:local, slot, tab.stored(:local, slot))
  accuse(other, "Kofi")
  other.click("Start over")
  miss_saves(tab, other)
  wait_and_click(tab, "Hint")
  expect text_of(tab, ".hint-price") == "A hint spends no question, but forfeits the second star."
  expect text_of(tab, ".speech b") == "No hint was taken." and tab.count(css(".glow, .lit")) == 0
  expect text_of(tab, ".tally") == "3 questions left"
  expect text_of(tab, ".suspects") == "Everyone is a suspect"

  for pair in ["Hana–Kofi", "Finn–Kofi"] { spend(tab, pair) }
  accuse(tab, "Kofi")
  expect text_of(tab, ".verdict h2") == "Proved. It was Kofi!"
  expect tab.has_text(css(".stars"), "0 hints taken")
}

// Does a few things that may change the price: hints, what they say to do, and fresh starts.
fn wander(tab: BrowserTab, edit rng: random.Rng) {
  for _ in 0..rng.below(4) {
    match rng.below(5) {
      0 => {
        accuse(tab, "Gus")
        tab.click("Start over")
      }
      1 => follow_hints(tab)
      2 => choose(tab, "Cleo Gus")
      else => wait_and_click(tab, "Hint")
    }
  }
}

test "whatever saves a tab has missed, a hint costs what it said or nothing" {
  set_time_limit(3m)
  slug = each("bakery-1", "cold-bakery-1")
  (tab, other) = (open_tab("/?case={slug}"), open_tab("/?case={slug}", browser: "other"))
  var rng = random.new(each(1..=12))
  wander(tab, edit rng)
  other.store(:local, slot, tab.stored(:local, slot))
  wander(other, edit rng)
  miss_saves(tab, other)
  (said, true_price, tally) = (price_in(tab), price_in(other), text_of(other, ".tally b"))
  wait_and_click(tab, "Hint")

  // The other tab is up to date, and so shows what the same press would have to pay.
  is_dearer = said != true_price and true_price.starts_with("A hint")
  expect (text_of(tab, ".speech b") == "No hint was taken.") == is_dearer
  if is_dearer {
    expect tab.stored(:local, slot) == other.stored(:local, slot)
    expect text_of(tab, ".hint-price") == "{true_price}."
  } else {
    wait_and_click(other, "Hint")
    expect text_of(tab, ".speech") == text_of(other, ".speech")
    expect (text_of(other, ".tally b") != tally) == (true_price == "A hint counts as a question")
  }

  expect text_of(tab, ".tally") == text_of(other, ".tally") and price_in(tab) == price_in(other)
}
