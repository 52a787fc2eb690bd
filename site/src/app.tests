import test_tabs { BrowserTab, css, open_tab, role, wait }
import ./playing { accuse, ask_pairs, choose, text_of, trace_ring, witness }

with test_tabs

// Asks each pair, such as "Ivo-Lola", and checks what the page says of it.
fn expect_findings(tab: BrowserTab, pairs: Str, finding: Str) {
  for pair in pairs.words() {
    ask_pairs(tab, pair)
    expect text_of(tab, ".finding") == "{pair.replace("-", " and ")} {finding}."
  }
}

test "the README's first case goes as it says, from the address to the verdict" {
  tab = open_tab("/?case=bakery-1")
  expect_findings(tab, "Ivo-Lola Lola-Edie Edie-Cleo Cleo-Ivo", "met")
  expect_findings(tab, "Ivo-Edie Lola-Cleo", "never met")
  trace_ring(tab, "Ivo Lola Edie Cleo")
  expect text_of(tab, ".speech")
    == "That's a ring! The culprit is in it, which clears Gus, Hana and Kofi."
  tab.click("Ask")
  expect_findings(tab, "Ivo-Kofi Kofi-Hana Hana-Gus Gus-Ivo", "met")
  expect_findings(tab, "Ivo-Hana Kofi-Gus", "never met")
  trace_ring(tab, "Ivo Kofi Hana Gus")
  expect text_of(tab, ".suspects") == "Only Ivo is in every ring"
  accuse(tab, "Ivo")
  expect text_of(tab, ".verdict h2") == "Proved. It was Ivo!"
  expect text_of(tab, ".earned small") == "from your answers | 12 asked, par 19"
  tab.click("Start over")
  expect text_of(tab, ".tally") == "0 asked, par 19"
}

test "choosing two people asks whether they met, and draws the answer" {
  tab = open_tab("/")
  expect text_of(tab, ".witness") == "Cleo | Edie | Gus | Hana | Ivo | Kofi | Lola"
  choose(tab, "Ivo Gus")
  expect text_of(tab, ".finding") == "Ivo and Gus met."
  expect text_of(tab, "q") == "Certainly. I lent Gus my newspaper."
  choose(tab, "Lola Cleo")
  expect text_of(tab, ".finding") == "Lola and Cleo never met."
  expect text_of(tab, "q") == "Was Cleo there? We must have missed each other."
  expect tab.attribute(css(".web .met"), "data-pair") == "2 4"
  expect tab.attribute(css(".web .apart"), "data-pair") == "0 6"
  expect text_of(tab, ".tally b") == "2"
}

test "asking the same thing from the other side is free" {
  tab = open_tab("/")
  choose(tab, "Ivo Gus Gus Ivo")
  expect text_of(tab, ".finding") == "Gus and Ivo met."
  expect text_of(tab, ".tally b") == "1"
}

test "a first choice is dropped by choosing them again, or by Escape" {
  tab = open_tab("/")
  choose(tab, "Ivo Ivo Gus")
  expect text_of(tab, ".witness[aria-pressed=true] .name") == "Gus"
  tab.press("escape")
  expect text_of(tab, ".witness[aria-pressed=true] .name") == ""
  expect text_of(tab, ".tally b") == "0"
}

test "Escape backs out of one thing at a time" {
  tab = open_tab("/")
  match each("question", "trail", "hint") {
    "question" => choose(tab, "Ivo")
    "trail" => trace_ring(tab, "Ivo Lola")
    else => tab.click("Hint")
  }

  under_way = text_of(tab, ".speech")
  match each("Accuse", "How to play", "The Bakery, case 1", "a tooltip", "a drag") {
    "a tooltip" => {
      tab.hover("Cut Gus's bar in two")
      wait(1s)
      expect tab.is_visible(role(:tooltip))
    }
    "a drag" => {
      tab.point_at("Cleo's stay", 50.0, 10.0)
      tab.pointer_down()
      tab.point_at("Cleo's stay", 200.0, 10.0)
    }
    dialog => tab.click(dialog)
  }

  tab.press("escape")
  expect tab.count(css("dialog")) == 0 and text_of(tab, ".speech") == under_way
}

test "a chosen person's answers are marked on the others, and the rest stay hidden" {
  tab = open_tab("/")
  choose(tab, "Ivo Gus Edie Ivo Ivo")
  expect text_of(tab, ".witness:has(.yes) .name") == "Gus"
  expect text_of(tab, ".witness:has(.no) .name") == "Edie"
  expect text_of(tab, ".witness:has(.unasked) .name") == "Cleo | Hana | Kofi | Lola"
}

test "an address that names no case opens the first, and says so until another is opened" {
  tab = open_tab("/?case={each("cold-door-41", "door-10000", "DOOR-3")}")
  expect tab.is_visible("The Bakery, case 1")
  expect text_of(tab, ".no-such-case")
    == "There's no such case. This is The Bakery's case 1 instead."
  tab.click("The Bakery, case 1")
  tab.click("The Bakery, case {each(1, 2)}, new")
  expect text_of(tab, ".no-such-case") == ""
}

test "an address with a real case, or with none in it, says nothing of the kind" {
  tab = open_tab(each("/", "/?from=friend", "/?case=", "/?case=door-9999", "/?case=cold-door-40"))
  expect tab.count(css(".witness")) > 0 and text_of(tab, ".no-such-case") == ""
}

test "a line's ends are at the two people that it's about" {
  tab = open_tab("/")
  choose(tab, "Kofi Edie")
  line = tab.bounding_box(css(".web .met"))
  (kofi, edie) = (tab.bounding_box(witness("Kofi")), tab.bounding_box(witness("Edie")))
  expect (line.x - kofi.x - kofi.width / 2.0).abs() < 10.0
  expect (line.x + line.width - edie.x - edie.width / 2.0).abs() < 10.0
  expect (line.y - edie.y - edie.height / 2.0).abs() < 10.0
}

test "pointing at someone picks out their lines, which a screen reader gets in words" {
  tab = open_tab("/")
  choose(tab, "Ivo Gus Ivo Edie Ivo Kofi Cleo Hana")
  tab.hover(witness("Ivo"))
  expect tab.count(css(".web .near")) == 3
  expect tab.attribute(witness("Ivo"), "aria-description") == "Met Gus and Kofi. Never met Edie."
}

test "the keys alone find out what par means" {
  tab = open_tab("/")
  tab.press_in("How to play", "tab")
  wait(1s)
  expect tab.texts(role(:tooltip)) == ["Prove it in 19 questions and hints, or fewer, for a star"]
}

test "on every screen, whatever has a tooltip can be reached by Tab" {
  tab = open_tab("/")
  match each("board", "help", "ending") {
    "help" => tab.click("How to play")
    "ending" => accuse(tab, "Ivo")
    else => tab.click("Hint")
  }

  tips = tab.count(css("[data-tip]"))
  expect tips > 0 and tab.count(css(`[data-tip]:is(button, a[href], [tabindex="0"])`)) == tips
}

test "the largest case fits a phone, before and after the accusation" {
  tab = open_tab("/?case=door-1")
  tab.resize(360, 740)
  tab.click("Hint")
  expect not tab.overflows_horizontally(css("html"))
  accuse(tab, "Ada")
  expect not tab.overflows_horizontally(css("html"))
}

test "random play doesn't break the page" {
  set_time_limit(120s)
  open_tab(each("/", "/?case=door-3", "/?case=cold-door-3")).run_random_steps(80)
}
