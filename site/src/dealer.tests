import codec
import json
import sha256
import test_tabs { BrowserTab, open_tab }
import ./cast { cast_for }
import ./cold_files { Recipe }
import ./cold_model { is_good_cold_case }
import ./fitting { can_fit }
import ./helpers { arrangements, cold_cases }
import ./playing { accuse, ask_among, text_of }
import ./sketch { clashes }

// can_fit doesn't use rings, so this checks the brief's rule by another road than the proof does.
test "the meetings fit unbroken waits without the culprit, and without nobody else" (id: CaseId) {
  mystery = deal(id)
  count = id.queue.people
  expect mystery.size() == count and mystery.truth.size() == count * (count - 1) / 2
  for person in 0..count {
    expect can_fit(mystery.truth, count, left_out: person) == (person == mystery.culprit)
  }
}

test "anyone can be the culprit" {
  queue = each(Queue.bakery, Queue.theater, Queue.door)
  var culprits = Set<Int>()
  for number in 1..=50 { culprits.add(deal(CaseId { queue, number }).culprit) }
  expect culprits.size == queue.people
}

// Saved games and shared links hold only a case's id, so a change to the dealer would spoil them.
test "a case is always dealt the same way" {
  mystery = deal(CaseId { queue: :bakery, number: 1 })
  expect mystery.culprit == 4 and mystery.absence == Stay { from: 100, to: 320 }
}

// All that makes a case what it is, such as "Cleo 200-330, Edie 110-310, Ivo 0-100 320-410, …".
fn describe(id: CaseId) -> Text {
  (day, cast) = (deal(id).day, cast_for(id))
  expect day.size() == id.queue.people and cast.size == id.queue.people
  people = List.filled_by(day.size(), person => {
    stays = day.stays_of(person).map(stay => "{stay.from}-{stay.to}")
    "{cast[person].title} {stays.join(" ")}"
  })

  people.join(", ")
}

// These were recorded from the dealer as it was first published. If one differs, links that people
// have shared open another case, so mend the dealer and not the fingerprint.
table fingerprint(queue: Queue) -> Str {
  :bakery  => "fdad30f14c14da46ba644aa0df35ebfe3e85cb124184d84f1e6fcb12ad8b5dbe"
  :theater => "b8bc3a7b1e8433f635909b022ad3281b0febac9683cdc3b382ef8a4b6f48ac3c"
  :door    => "299ca2a39db1d4549a197d37d493003f9174e0416c7bbb8492186186d74291e1"
}

test "every link deals a case, with the same people and the same day as it always has" {
  set_time_limit(10m)
  queue = each(Queue.bakery, Queue.theater, Queue.door)
  cases = List.filled_by(9999, i => {
    describe(CaseId.parse("{queue.name}-{i + 1}") else panic("it's a case's name"))
  })

  expect codec.hex(sha256.sha256(cases.join("\n"))) == fingerprint(queue)
}

// This tries every row of four, so it doesn't rely on the search that the dealer uses.
test "rings of four can prove a case at the first two queues, and never at The Green Door" {
  queue = each(Queue.bakery, Queue.theater, Queue.door)
  rows = arrangements(queue.people, 4)
  for number in 1..=100 {
    mystery = deal(CaseId { queue, number })
    fours = rows.filter(row => is_ring(mystery.truth, row))
    uncleared = List
      .filled_by(queue.people, person => person)
      .filter(person => fours.all(ring => ring.has(person)))
    expect (uncleared == [mystery.culprit]) == (queue != :door)
  }
}

test "the drags that win the sketch's star leave no clash" (id: CaseId) {
  mystery = deal(id)
  expect clashes(winning_sketch(mystery), mystery.truth).is_empty()
}

// The keys can't move a bar's start alone, so it's shrunk, slid and then stretched.
fn key_into_place(tab: BrowserTab, label: Str, from: Stay, to: Stay) {
  tab.focus(label)
  for _ in 0..(from.length() - 30) / 15 { tab.press("shift+left") }
  for _ in 0..(to.from - from.from).abs() / 15 {
    tab.press(if to.from < from.from { "left" } else { "right" })
  }

  for _ in 0..(to.length() - 30) / 15 { tab.press("shift+right") }
}

test "with every question asked, the keys alone win the sketch's star" with test_tabs {
  set_time_limit(120s)
  id = CaseId { queue: each(Queue.bakery, Queue.theater, Queue.door), number: 2 }
  (mystery, names) = (deal(id), cast_for(id).map(character => "{character.title}"))
  tab = open_tab("/?case={id.slug()}")
  ask_among(tab, names.join(" "))
  tab.click("Cut {names[mystery.culprit]}'s bar in two")

  (start, goal) = (cut(first_sketch(names.size), mystery.culprit), winning_sketch(mystery))
  for person, name in names {
    for place, stay in start.stays_of(person) {
      label = "{name}'s {if place == 0 { "stay" } else { "second stay" }}"
      key_into_place(tab, label, stay, goal.stays_of(person)[place])
    }
  }

  pairs = names.size * (names.size - 1) / 2
  expect text_of(tab, ".fit") == "Fits {pairs} of {pairs} answers"
  accuse(tab, names[mystery.culprit])
  expect text_of(tab, ".earned b") == "Prove it | …and sketch it"
}

fn recipe_of(id: CaseId) -> Recipe { recipe_for(id) else panic("it's a cold case") }

test "every cold case lacks its queue's number of answers, and is a good one by the model" {
  set_time_limit(5m)
  id = each(cold_cases)
  (mystery, gaps) = (deal(id), recipe_of(id).gaps)
  expect Set.of(gaps).size == [6, 7, 8][Int(id.queue)]
  expect gaps.all(pair => mystery.truth.known.has(pair)) and is_good_cold_case(mystery, gaps)
}

test "every cold case has a day of its own" {
  last_ordinary = CaseId { queue: :door, number: 9999 }
  expect cold_cases.all(id => recipe_of(id).seed > last_ordinary.seed())
  expect Set.of(cold_cases.map(id => deal(id).day.stays)).size == 120
}

// As with the fingerprints above, a change would spoil saved games and shared links.
test "every cold link has the same people, day and file as it always has" {
  cases = cold_cases.map(id => "{describe(id)} {json.encode(recipe_of(id).gaps)}")
  expect codec.hex(sha256.sha256(cases.join("\n")))
    == "8a88a94c81147c5b0c4480866db6d6503bef2b20d3bd66dc45e9c56bdfac53c1"
}

// The line of cold_files.txt for a cold case. Every pair is as likely to be drawn as any other, so
// that the search itself doesn't make the gaps point at the culprit.
fn find_cold_case(id: CaseId) -> Text {
  // These are beyond the seed of any ordinary case.
  var seed = 1_000_000 + id.seed() * 1000
  loop {
    mystery = deal_from(seed, id.queue)
    var rng = random.stream(seed, 1)
    for _ in 0..200 {
      gaps = rng.sample(mystery.truth.known.keys(), id.queue.gaps)
      if is_good_cold_case(mystery, gaps) {
        return "{id.slug()} {seed} {gaps.map(pair => "{pair.low}{pair.high}").sorted().join(" ")}"
      }
    }

    seed += 1
  }
}

expect find_cold_case(cold_cases[0]) == "cold-bakery-1 1015000 03 14 15 26 35 36"
