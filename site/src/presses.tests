// Presses twice in a row, with a mouse, a finger or the keyboard, and checks that Hint stays clear
// of a second press.
import random
import test_tabs { BrowserTab, css, open_tab, wait }
import ./playing {
  accuse, choose, guesses_shown, missing_in, pencil, short_loop, spend, text_of, trace_ring,
  wait_and_click, witness,
}

with test_tabs

type Device = mouse | finger | keyboard

// The second press goes to whatever is then at the same spot, or has the focus.
fn press_twice(tab: BrowserTab, target: Str, device: Device, gap: Duration, between: fn()) {
  if device == :keyboard { tab.focus(target) } else { tab.hover(target) }
  (box, page) = (tab.bounding_box(target), tab.bounding_box(css("html")))
  (x, y) = (box.x + box.width / 2.0, box.y + box.height / 2.0)
  for half in 0..2 {
    if half == 1 {
      between()
      wait(gap)
    }

    top = tab.bounding_box(css("html")).y
    match device {
      :mouse => {
        tab.pointer_down()
        tab.pointer_up()
      }
      :finger => {
        // A finger doesn't land in just the same spot twice.
        tab.finger_down(css("html"), x - page.x + 4.0 * F64(half), y - top)
        tab.finger_up()
      }
      :keyboard => tab.press("enter")
    }
  }
}

fn double_press(tab: BrowserTab, target: Str, device: Device) {
  press_twice(tab, target, device, 100ms, () => {})
}

test "a double press on a trail's Rub out erases one guess, and a press a second later the other" {
  (tab, device) = (open_tab("/?case=cold-bakery-1"), each(Device.all))
  if device == :finger { tab.resize(390, 664) }
  pencil(tab, "Cleo–Hana", "Met")
  pencil(tab, "Hana–Kofi", "Never met")
  trace_ring(tab, short_loop)
  double_press(tab, "Rub out", device)
  expect guesses_shown(tab) == "Hana–Kofi never met"
    and text_of(tab, ".fit") == "Fits 7 of 16 answers"
  wait(1s)
  tab.click("Rub out")
  expect guesses_shown(tab) == "" and text_of(tab, ".fit") == "Fits 6 of 15 answers"
}

test "a double press on a trail's question asks one, and a press a second later the next" {
  tab = open_tab("/?case=bakery-1")
  trace_ring(tab, short_loop)
  double_press(tab, "Ask Cleo about Gus", each(Device.all))
  expect text_of(tab, ".tally b") == "1"
  wait(1s)
  tab.click("Ask Gus about Hana")
  expect text_of(tab, ".tally b") == "2"
}

test "a double press on a cold trail's question spends one of the three" {
  tab = open_tab("/?case=cold-bakery-1")
  trace_ring(tab, short_loop)
  double_press(tab, "Ask Hana about Kofi", each(Device.all))
  expect text_of(tab, ".tally") == "2 questions left" and missing_in(tab).has("Cleo–Hana")
}

test "a double click on a trail's question spends just that one" {
  tab = open_tab("/?case=cold-door-1")
  trace_ring(tab, "Ada Edie Dev Kofi")
  tab.double_click("Ask Ada about Edie")
  expect text_of(tab, ".tally") == "2 questions left" and tab.is_visible("Ask Ada about Kofi")
  wait(1s)
  tab.press_in("Ask Ada about Kofi", "enter")
  expect text_of(tab, ".tally") == "1 question left"
}

test "a double click on a trail's Met pencils one pair, and a press a second later the next" {
  tab = open_tab("/?case=cold-bakery-1")
  trace_ring(tab, short_loop)
  tab.double_click("Met")
  expect guesses_shown(tab) == "Hana–Kofi met"
    and text_of(tab, ".penciling p") == "Pencil in Cleo–Hana"
  wait_and_click(tab, "Met")
  expect guesses_shown(tab) == "Cleo–Hana met | Hana–Kofi met"
}

test "a double tap that strays from Met to Never met pencils one pair" {
  tab = open_tab("/?case=cold-bakery-1")
  tab.resize(390, 664)
  trace_ring(tab, short_loop)
  tab.hover("Met")
  for (label, x) in [("Met", tab.bounding_box("Met").width - 8.0), ("Never met", 8.0)] {
    tab.finger_down(label, x, 12.0)
    tab.finger_up()
  }

  expect guesses_shown(tab) == "Hana–Kofi met"
}

test "a held Enter is one press" {
  tab = open_tab("/?case=bakery-1")
  trace_ring(tab, short_loop)
  tab.focus("Ask Cleo about Gus")
  tab.key_down("enter")
  for _ in 0..3 {
    wait(1s)
    tab.key_repeat("enter")
  }

  tab.key_up("enter")
  expect text_of(tab, ".tally b") == "1"
}

test "a press that's ignored doesn't put off one that comes a second after the first" {
  tab = open_tab("/?case=bakery-1")
  trace_ring(tab, short_loop)
  press_twice(tab, "Ask Cleo about Gus", each(Device.all), 600ms, () => {})
  wait(400ms)
  tab.click("Ask Gus about Hana")
  expect text_of(tab, ".tally b") == "2"
}

test "presses in different places all count, however quick" {
  (tab, device) = (open_tab("/?case=cold-bakery-1"), each(Device.all))
  for label in ["Cleo–Hana", "Met", "Never met", "Finn–Ivo", "Ask Finn about Ivo", "Hint"] {
    match device {
      :mouse => tab.click(label)
      :finger => tab.tap(label)
      :keyboard => tab.press_in(label, "enter")
    }
  }

  expect stakes(tab)
    == "2 questions left, Cleo–Hana never met, The second star is forfeit, so more hints cost nothing"
}

test "both halves of a double click on a person count" {
  tab = open_tab("/?case=bakery-1")
  tab.double_click(witness("Cleo"))
  expect tab.count(css(".witness[aria-pressed=true]")) == 0 and text_of(tab, ".tally b") == "0"
  tab.click(witness("Cleo"))
  tab.double_click(witness("Gus"))
  expect text_of(tab, ".tally b") == "1" and tab.attribute(css(".web .met"), "data-pair") == "0 2"
  expect text_of(tab, ".speech b") == "Ask Gus about whom?"
}

// The questions asked, the guesses, and what hints have cost.
fn stakes(tab: BrowserTab) -> Text {
  "{text_of(tab, ".tally")}, {guesses_shown(tab)}, {tab.attribute("Hint", "data-tip") else ""}"
}

// The buttons that come and go below the web, and those that make them.
const moving_buttons =
  ":is(.missing-pairs, .penciling, .speech, .tools) button:enabled:not(.accuse)"

test "whatever is double pressed, and wherever that leaves things, the second half costs nothing" {
  set_time_limit(3m)
  (slug, width) = each(
    ("bakery-1", 390),
    ("bakery-1", 1280),
    ("cold-bakery-1", 390),
    ("cold-bakery-1", 900),
    ("cold-bakery-1", 1280),
  )
  tab = open_tab("/?case={slug}")
  tab.resize(width, 844)
  tab.set_frame_rate(4)
  var rng = random.new(u32(width))
  for turn in 0..40 {
    if tab.is_visible("0 questions left") {
      accuse(tab, "Gus")
      tab.click("Start over")
    }

    if turn % 5 == 0 {
      trace_ring(tab, if turn % 2 == 0 { short_loop } else { "Gus Hana Kofi Lola" })
    }

    wait(1s)

    // The words below the web are where most can go wrong, so their buttons get half of the turns.
    near = tab.texts(css(":is(.choices, .speech) button:enabled"))
    labels = if near.is_empty() or rng.chance(0.5) { tab.texts(css(moving_buttons)) } else { near }
    label = labels[rng.below(labels.size)]
    var before = ""
    press_twice(
      tab,
      css(moving_buttons, text: label),
      Device.all[rng.below(3)],
      [50ms, 300ms, 600ms][rng.below(3)],
      () => before = stakes(tab),
    )
    expect (label, stakes(tab)) == (label, before)
  }
}

test "on a phone, a slow second tap where Ask was takes no hint, and the second star is earned" {
  tab = open_tab("/?case=cold-bakery-1")
  tab.resize(390, each(664, 844))
  tab.tap("Cleo–Hana")
  wait(1s)
  press_twice(tab, "Ask Cleo about Hana", :finger, each(800ms, 2s), () => {})
  expect stakes(tab)
    == "2 questions left, , A hint spends no question, but forfeits the second star"
  expect text_of(tab, ".finding") == "Cleo and Hana met."
  for pair in ["Hana–Kofi", "Finn–Kofi"] { spend(tab, pair) }
  accuse(tab, "Kofi")
  expect text_of(tab, ".earned b") == "Prove it | …without hints"
}

// Taps the Ask button, and checks that Hint doesn't take its place.
fn tap_ask(tab: BrowserTab) {
  wait(1s)

  // With Hint in view too, a tap on it needs no scroll, which could bring it to the same spot.
  tab.hover("Hint")
  was = tab.bounding_box(css(".speech button"))
  tab.tap(css(".speech button"))
  expect not tab.bounding_box("Hint").overlaps(was)
}

test "at any width, Hint never moves to where an Ask button was, and can be aimed at straight away" {
  set_time_limit(3m)
  (slug, trail) = each(
    ("bakery-1", short_loop),
    ("cold-bakery-1", short_loop),
    ("cold-door-1", "Ada Edie Dev Kofi"),
  )
  tab = open_tab("/?case={slug}")
  tab.resize(each(320, 390, 460, 540, 900, 1220), 664)
  tab.set_frame_rate(4)

  // An Ask button comes with a trail, a hint, or in a cold case an offer.
  trace_ring(tab, trail)
  while tab.count(css(".speech button")) == 1 and not tab.is_visible("2 questions left") {
    tap_ask(tab)
  }

  before = stakes(tab)
  tab.tap("Hint")
  expect stakes(tab) != before
  while tab.is_visible("Pin this ring") {
    tab.click("Pin this ring")
    wait_and_click(tab, "Hint")
  }

  tap_ask(tab)
  if missing_in(tab).first() is some(pair) {
    tab.click(pair)
    tap_ask(tab)
  }
}

fn speech_height_at(tab: BrowserTab, width: Int, height: Int) -> F64 {
  tab.resize(width, height)
  wait(1s)
  tab.bounding_box(css(".speech")).height
}

test "the answer's box keeps the room that its question had, until the window's width changes" {
  tab = open_tab("/?case=cold-bakery-1")
  tab.resize(390, 664)
  tab.tap("Cleo–Hana")
  wait(1s)
  tab.tap("Ask Cleo about Hana")
  kept = speech_height_at(tab, 390, 664)
  expect speech_height_at(tab, 390, 600) == kept
  shrunk = speech_height_at(tab, 400, 600)
  expect shrunk < kept and speech_height_at(tab, 390, 664) == shrunk

  // That's the height that the same answer has when nothing below the web has been pressed.
  tab.reload()
  choose(tab, "Cleo Hana")
  expect speech_height_at(tab, 390, 664) == shrunk
}
