// Works out which questions are sure to end in a proof, however the missing answers turn out. It's
// given only the answers in hand, so it can't peek at the day.
import ./answers { Answers, Pair }
import ./fitting { can_fit }
import ./rings { find_rings, suspects }
import ./timeline { Person }

// Every answer that's missing is supplied, so that rings clear all but the culprit, without whom
// the meetings fit unbroken waits.
pub data Filling { answers: Answers, culprit: Person }

// Each missing answer doubles the work, so this is for a cold case's few.
pub fn fillings_of(answers: Answers, count: Int) -> List<Filling> {
  if answers.missing(count).first() is some(pair) {
    return fillings_of(answers.with_answer(pair, true), count)
      + fillings_of(answers.with_answer(pair, false), count)
  }

  culprit = only_suspect(answers, count) else return []
  if can_fit(answers, count, left_out: culprit) { [Filling { answers, culprit }] } else { [] }
}

// The one person whom the rings in these answers don't clear, if there's just one.
fn only_suspect(answers: Answers, count: Int) -> Person? {
  if suspects(find_rings(answers, count), count) is [only] { only } else { none }
}

// The first question of a sure way that's as short as any, if there's one within `left` questions.
pub fn sure_question(answers: Answers, count: Int, left: Int) -> Pair? {
  fillings = fillings_of(answers, count).map(filling => filling.answers)
  for most in 1..=left {
    found =
      answers.missing(count).first_where(pair => is_sure(pair, answers, count, most, fillings))
    if found is some(pair) { return pair }
  }

  none
}

fn is_sure(pair: Pair, answers: Answers, count: Int, left: Int, fillings: [Answers]) -> Bool {
  for met in [true, false] {
    agreeing = fillings.filter(filling => filling.known.get(pair) == met)
    if agreeing.is_empty() { continue }
    more = answers.with_answer(pair, met)
    if only_suspect(more, count) is not none { continue }
    if left <= 1 { return false }
    if not more.missing(count).any(next => is_sure(next, more, count, left - 1, agreeing)) {
      return false
    }
  }

  true
}

// These answers and then a sure way's, in the order that it asks for them if `truth` is what
// happened.
pub fn after_sure_way(answers: Answers, count: Int, left: Int, truth: Answers) -> Answers {
  if only_suspect(answers, count) is not none { return answers }
  pair = sure_question(answers, count, left) else return answers
  after_sure_way(answers.with_answer(pair, truth.known[pair]), count, left - 1, truth)
}
