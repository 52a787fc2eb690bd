// Plays two cases side by side that have the same people but different days and culprits. For as
// long as they give the same answers, nothing in their pages may differ but the case's number.
import test_tabs { BrowserTab, css, open_tab }
import ./answers { Answers }
import ./cases { CaseId }
import ./cast { cast_for }
import ./dealer { deal }
import ./playing { choose, text_of, trace_ring }
import ./rings { find_rings }

with test_tabs

// A page test can only ask for an attribute by name, so test/twins.py compares all the others.
const attributes = [
  "class", "style", "title", "disabled", "aria-label", "aria-description", "aria-pressed",
  "aria-valuenow", "aria-valuetext", "data-tip", "data-pair", "d", "fill", "transform", "x1", "x2",
  "y1", "y2", "cx", "cy", "x", "y",
]

// Adds a line for each element inside the one at `path`. Each question to the browser takes time,
// so it asks only for the attributes that are somewhere in there.
fn list_elements(tab: BrowserTab, path: Str, names: [Str], edit lines: List<Text>) {
  children = tab.count(css("{path} > *"))
  if children == 0 { return }
  inside = names.filter(name => tab.count(css("{path} [{name}]")) > 0)
  for place in 1..=children {
    child = "{path} > :nth-child({place})"
    values = inside.map(name => "{name}={tab.attribute(css(child), name) else ""}")
    lines.push("{child}: {values.join(" ")}")
    list_elements(tab, child, inside, edit lines)
  }
}

data Twin { tab: BrowserTab, number: Int }

fn Twin.words(self) -> Text {
  "{@tab.title()}\n{@tab.screen()}".replace("case {@number}", "case N").replace("-{@number}", "-N")
}

fn Twin.elements(self) -> List<Text> {
  var lines = List<Text>()
  list_elements(@tab, "body", attributes, edit lines)
  lines
}

// Takes the same step in both, and compares what they say.
fn in_both(twins: (Twin, Twin), step: fn(BrowserTab)) {
  step(twins.0.tab)
  step(twins.1.tab)
  expect twins.0.words() == twins.1.words()
}

// This is too slow to do after every step.
fn compare_elements(twins: (Twin, Twin)) {
  (one, other) = (twins.0.elements(), twins.1.elements())
  expect one.size == other.size and one.size > 300
  for place, line in one { expect line == other[place] }
}

test "an open case's page depends on the hidden day only through the answers" {
  set_time_limit(10m)
  (one, other) = each(
    (CaseId { queue: :bakery, number: 480 }, CaseId { queue: :bakery, number: 969 }),
    (CaseId { queue: :door, number: 343 }, CaseId { queue: :door, number: 507 }),
  )

  (mystery, other_mystery) = (deal(one), deal(other))
  expect cast_for(one) == cast_for(other) and mystery.culprit != other_mystery.culprit
  names = cast_for(one).map(character => "{character.title}")
  var shared = Answers { known: mystery.truth.known }
  shared.known.retain((pair, met) => other_mystery.truth.known.get(pair) == met)
  twins = (
    Twin { tab: open_tab("/?case={one.slug()}", browser: "one"), number: one.number },
    Twin { tab: open_tab("/?case={other.slug()}", browser: "other"), number: other.number },
  )

  in_both(twins, tab => tab.click("Hint"))
  compare_elements(twins)
  for pair, _ in shared.known {
    in_both(twins, tab => choose(tab, names[pair.low]))
    in_both(twins, tab => choose(tab, names[pair.high]))
  }

  compare_elements(twins)
  in_both(twins, tab => tab.click("Hint"))
  ring = find_rings(shared, names.size).first() else panic("they share a ring")
  in_both(twins, tab => tab.click("Trace a ring"))
  for person in ring { in_both(twins, tab => choose(tab, names[person])) }
  expect twins.0.tab.count(css(".rings li")) == 1
  in_both(twins, tab => tab.click("Hint"))
  for name in names {
    in_both(twins, tab => tab.click("Cut {name}'s bar in two"))
    in_both(twins, tab => tab.press_in("{name}'s stay", "right"))
  }

  in_both(twins, tab => choose(tab, names[mystery.culprit]))
  compare_elements(twins)
  in_both(twins, tab => tab.click("Accuse"))
  for name in names { in_both(twins, tab => tab.click("Suspect {name}")) }
  in_both(twins, tab => tab.click("Suspect {names[mystery.culprit]}"))
  compare_elements(twins)

  // The comparison does notice a difference, once there's meant to be one.
  for twin in [twins.0, twins.1] { twin.tab.click("Accuse {names[mystery.culprit]}") }
  expect twins.0.words() != twins.1.words()
}
