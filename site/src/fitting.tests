import random
import test_tabs { open_tab }
import ./answers { Pair, all_answers }
import ./cases { CaseId }
import ./cast { cast_for }
import ./dealer { deal }
import ./helpers { answers_from, pairs_among, random_answers }
import ./playing { choose, text_of }
import ./rings { find_rings }
import ./solver_model { some_day_fits }
import ./timeline { Stay, Timeline }

test "a ring doesn't fit, until one of its members is left out" {
  answers = answers_from("0+1 1+2 2+3 3+0 0-2 1-3")
  expect not can_fit(answers, 5) and not can_fit(answers, 5, left_out: 4)
  expect can_fit(answers, 5, left_out: each(0..4))
}

test "a loop fits while a shortcut is still possible" {
  expect can_fit(answers_from("0+1 1+2 2+3 3+0 0-2"), 4)
  expect can_fit(Answers {}, 4)
}

test "a loop of five doesn't fit if its only possible shortcut would leave a ring of four" {
  answers = answers_from("0+1 1+2 2+3 3+4 4+0 0-2 0-3 1-3 1-4")
  expect find_rings(answers, 5).is_empty() and not can_fit(answers, 5)
}

test "three arms don't fit on a line, though they make no ring" {
  answers = answers_from("0+1 1+2 2+0 0+3 1+4 2+5 3-1 3-2 4-0 4-2 5-0 5-1 3-4 4-5 5-3")
  expect find_rings(answers, 6).is_empty() and not can_fit(answers, 6)
}

test "the answers about any day of unbroken waits fit" (stays: [Stay; 7]) {
  expect can_fit(all_answers(Timeline { stays: stays[..] }), 7)
}

test "answers that hold a ring never fit" (seed: u32) {
  answers = random_answers(6, seed)
  expect find_rings(answers, 6).is_empty() or not can_fit(answers, 6)
}

// This model tries every wait for each person in turn. Only the order of the comings and
// goings matters, and a wait may as well end when somebody arrives, so `count` minutes are enough.
fn some_waits_fit(answers: Answers, count: Int, edit waits: List<Stay>) -> Bool {
  person = waits.size
  if person == count { return true }
  said = List.filled_by(person, other => answers.get(other, person))
  for to in 1..=count {
    for from in 0..to {
      wait = Stay { from, to }
      if not agrees(wait, waits, said) { continue }
      waits.push(wait)
      if some_waits_fit(answers, count, edit waits) { return true }
      _ = waits.pop()
    }
  }

  false
}

fn agrees(wait: Stay, others: [Stay], said: [Bool?]) -> Bool {
  for place, other in others {
    if said[place] is some(met) and met != wait.overlaps(other) { return false }
  }

  true
}

fn model_fits(answers: Answers, count: Int) -> Bool {
  var waits = List<Stay>()
  some_waits_fit(answers, count, edit waits)
}

test "it agrees with trying every wait, however five people's pairs were answered or left unasked" {
  set_time_limit(5m)
  pairs = pairs_among([0, 1, 2, 3, 4])
  for code in 0..3.pow(pairs.size) {
    var answers = Answers {}
    for place, pair in pairs {
      digit = code / 3.pow(place) % 3
      if digit > 0 { answers.known[pair] = digit == 1 }
    }

    expect can_fit(answers, 5) == model_fits(answers, 5)
  }
}

// Six is the fewest who can be tangled without any ring, as the three arms are.
test "it agrees with trying every wait for six people" {
  set_time_limit(5m)
  var ringless_tangles = 0
  for seed in 0..1000 {
    answers = random_answers(6, u32(seed))
    fits = model_fits(answers, 6)
    expect can_fit(answers, 6) == fits
    if not fits and find_rings(answers, 6).is_empty() { ringless_tangles += 1 }
  }

  expect ringless_tangles >= 10
}

// More answers only make it harder to fit, so the model is needed just on each side of the change.
test "as a case's questions are asked in any order, it stops fitting just when the model does" (
  id: CaseId,
  seed: u32,
) {
  set_time_limit(5m)
  (truth, count) = (deal(id).truth, id.queue.people)
  var rng = random.new(seed), questions = truth.known.keys(), answers = Answers {}
  rng.shuffle(edit questions)
  var is_hopeless = false
  for pair in questions {
    before = answers
    answers.known[pair] = truth.known.get(pair) else panic("it's one of the keys")
    if can_fit(answers, count) {
      expect not is_hopeless
    } else if not is_hopeless {
      expect some_day_fits(before, count) and not some_day_fits(answers, count)
      is_hopeless = true
    }
  }

  expect is_hopeless
}

test "the page says that no waits fit from just the answer at which none do" with test_tabs {
  id = CaseId { queue: each(:bakery, :theater, :door), number: 3 }
  (truth, cast) = (deal(id).truth, cast_for(id))
  tab = open_tab("/?case={id.slug()}")
  var answers = Answers {}

  // Going backward brings the last person in from the start.
  for pair in truth.known.keys().reversed() {
    choose(tab, "{cast[pair.low].title} {cast[pair.high].title}")
    answers.known[pair] = truth.known.get(pair) else panic("it's one of the keys")
    is_told = text_of(tab, ".advice b") == "No unbroken waits can fit these answers."
    expect is_told != some_day_fits(answers, cast.size)
  }
}
