// Works out which questions are sure to end in a proof, however the missing answers turn out. It's
// given only the answers in hand, so it can't peek at the day.
import ./answers { Answers, Pair }
import ./fitting { can_fit }
import ./rings { find_rings, suspects }
import ./timeline { Person }

part proofs/sure

// Every answer that's missing is supplied, so that rings clear all but the culprit, without whom
// the meetings fit unbroken waits.
pub data Filling { answers: Answers, culprit: Person }

// Each missing answer doubles the work, so this is for a cold case's few.
pub fn fillings_of(answers: Answers, count: Int) -> List<Filling> {
  proved require are_among(answers, count)
  claim are_the_fillings(result, answers, count)

  if answers.missing(count).first() is some(pair) {
    return fillings_of(answers.with_answer(pair, true), count)
      + fillings_of(answers.with_answer(pair, false), count)
  }

  prove are_complete(answers, count)
  prove every whole: Answers {
    if is_filling(whole, answers, count) {
      are_alike(whole, answers) and any culprit in 0..count {
        is_only_suspect(culprit, answers, count) and have_a_fit(answers, count, culprit)
      }
    }
  } by {
    nothing_to_fill(whole, answers, count)
  }

  culprit = only_suspect(answers, count) else return []
  if can_fit(answers, count, left_out: culprit) { [Filling { answers, culprit }] } else { [] }
}

// The one person whom the rings in these answers don't clear, if there's just one.
fn only_suspect(answers: Answers, count: Int) -> Person? {
  proved require are_among(answers, count)
  claim every person: Person {
    (result == person) == is_only_suspect(person, answers, count)
  }

  left = suspects(find_rings(answers, count), count)
  if left.size > 1 {
    prove left.has(left[0]) and left.has(left[1]) and left[0] < left[1]
  }

  if left is [only] { only } else { none }
}

// The first question of a sure way that's as short as any, if there's one within `left` questions.
pub fn sure_question(answers: Answers, count: Int, left: Int) -> Pair? {
  require every pair, _ in answers.known { 0 <= pair.low < pair.high < count }
  claim match result {
    some(pair) => begins_sure_way(pair, answers, count, left)
    none => every pair: Pair { not begins_sure_way(pair, answers, count, left) }
  }

  fillings = fillings_of(answers, count)
  for most in 1..=left {
    invariant every pair: Pair { not begins_sure_way(pair, answers, count, most - 1) }

    if first_sure(answers, count, most, fillings) is some(pair) {
      proof spare_questions_do_no_harm(pair, answers, count, most, left)
      return pair
    }
  }

  none
}

fn first_sure(answers: Answers, count: Int, left: Int, fillings: [Filling]) -> Pair? {
  proved require are_among(answers, count) and are_the_fillings(fillings, answers, count)
  claim match result {
    some(pair) => begins_sure_way(pair, answers, count, left)
    none => every pair: Pair { not begins_sure_way(pair, answers, count, left) }
  }

  if left <= 0 { return none }
  pairs = answers.missing(count)
  for at, pair in pairs {
    invariant every tried in pairs[..at] { not begins_sure_way(tried, answers, count, left) }

    if stays_sure(pair, true, answers, count, left, fillings)
        and stays_sure(pair, false, answers, count, left, fillings) {
      return pair
    }
  }

  none
}

// Whether there's still a sure way if this question gets this answer, or else no filling gives it.
fn stays_sure(
  pair: Pair,
  met: Bool,
  answers: Answers,
  count: Int,
  left: Int,
  fillings: [Filling],
) -> Bool {
  proved require left > 0 and is_missing(pair, answers, count)
  proved require are_among(answers, count) and are_the_fillings(fillings, answers, count)
  claim result == every more: Answers {
    if may_follow(more, pair, answers, count) and more.known.get(pair) == met {
      has_sure_way(more, count, left - 1)
    }
  }

  next = answers.with_answer(pair, met)
  agreeing = fillings.filter(filling => filling.answers.known.get(pair) == met)
  prove every whole: Answers {
    is_filling(whole, next, count)
      == (is_filling(whole, answers, count) and whole.known.get(pair) == met)
  }

  prove every whole: Answers {
    every filling in fillings {
      if whole.known.get(pair) == met and is_part_of(whole, filling.answers) {
        filling.answers.known.get(pair) == met
      }
    }
  }

  prove are_the_fillings(agreeing, next, count)
  if agreeing.is_empty() { return true }
  prove is_filling(agreeing[0].answers, next, count) and may_follow(next, pair, answers, count)
  prove every more: Answers {
    if may_follow(more, pair, answers, count)
        and more.known.get(pair) == met
        and has_sure_way(next, count, left - 1) {
      has_sure_way(more, count, left - 1)
    }
  } by {
    same_sure_ways(next, more, count, left - 1)
  }

  if only_suspect(next, count) is some(only) {
    prove is_only_suspect(only, next, count) and has_sure_way(next, count, left - 1)
    return true
  }

  first_sure(next, count, left - 1, agreeing) is not none
}

// These answers and then a sure way's, in the order that it asks for them if `truth` is what
// happened.
pub fn after_sure_way(answers: Answers, count: Int, left: Int, truth: Answers) -> Answers {
  require every pair, _ in answers.known { 0 <= pair.low < pair.high < count }
  claim if is_filling(truth, answers, count) {
    is_part_of(answers, result)
      and is_part_of(result, truth)
      and result.size() <= answers.size() + max(left, 0)
  }

  claim if is_filling(truth, answers, count) and has_sure_way(answers, count, left) {
    leave_one_suspect(result, count)
  }

  if only_suspect(answers, count) is not none { return answers }
  pair = sure_question(answers, count, left) else return answers
  after_sure_way(answers.with_answer(pair, truth.known[pair]), count, left - 1, truth)
}
