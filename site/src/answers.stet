// What is known about who met whom.
import json { Json }
import ./timeline { Person, Stay, Timeline }

// Two people, with the lower number first, so that a question is the same from either side.
pub data Pair { low: Person, high: Person }
pub Pair is Json

pub fn Pair.new(a: Person, b: Person) -> Pair { Pair { low: min(a, b), high: max(a, b) } }

pub fn Pair.has(self, person: Person) -> Bool { @low == person or @high == person }

// Whether each pair met, in the order that they were asked.
pub data Answers { known: Map<Pair, Bool> = Map() }

// This is none if nobody has asked.
pub fn Answers.get(self, a: Person, b: Person) -> Bool? { @known.get(Pair(a, b)) }

pub fn Answers.size(self) -> Int { @known.size }

pub fn Answers.mentions(self, person: Person) -> Bool { @known.any((pair, _) => pair.has(person)) }

pub fn Answers.without_person(self, person: Person) -> Answers {
  Answers { known: @known.filter((pair, _) => not pair.has(person)) }
}

pub fn Answers.without_pair(self, pair: Pair) -> Answers {
  Answers { known: @known.filter((other, _) => other != pair) }
}

pub fn Answers.with_answer(self, pair: Pair, met: Bool) -> Answers {
  var more = self
  more.known[pair] = met
  more
}

// The pairs of `count` people that have no answer, in alphabetical order.
pub fn Answers.missing(self, count: Int) -> List<Pair> {
  claim every pair: Pair { result.has(pair) == is_missing(pair, self, count) }

  var pairs = List<Pair>()
  for low in 0..count {
    for high in low + 1..count {
      invariant every pair: Pair {
        pairs.has(pair)
          == (is_missing(pair, self, count)
            and (pair.low < low or (pair.low == low and pair.high < high)))
      }

      if not @known.has(Pair { low, high }) { pairs.push(Pair { low, high }) }
    }
  }

  pairs
}

pub spec fn is_missing(pair: Pair, answers: Answers, count: Int) -> Bool {
  0 <= pair.low < pair.high < count and not answers.known.has(pair)
}

// Every answer is about two different people out of the first `count`.
pub spec fn are_among(answers: Answers, count: Int) -> Bool {
  every pair, _ in answers.known { 0 <= pair.low < pair.high < count }
}

pub spec fn is_part_of(part: Answers, whole: Answers) -> Bool {
  every pair, met in part.known { whole.known.get(pair) == met }
}

// Everybody has been asked about everybody.
pub spec fn are_complete(answers: Answers, count: Int) -> Bool {
  every high in 0..count {
    every low in 0..high { answers.known.has(Pair { low, high }) }
  }
}

// Every answer is about two people who were there that day, and says what really happened.
pub fn are_truthful(answers: Answers, day: Timeline) -> Bool {
  answers.known.all((pair, met) => {
    0 <= pair.low < pair.high < day.size() and met == day.met(pair.low, pair.high)
  })
}

// Giving everyone one of these unbroken waits agrees with each answer that isn't about `left_out`.
pub spec fn waits_fit(waits: [Stay], answers: Answers, left_out: Person) -> Bool {
  every pair, met in answers.known {
    if not pair.has(left_out) {
      0 <= pair.low < pair.high < waits.size and met == waits[pair.low].overlaps(waits[pair.high])
    }
  }
}

// Some unbroken waits for `count` people agree with each answer that isn't about `left_out`.
pub spec fn have_a_fit(answers: Answers, count: Int, left_out: Person?) -> Bool {
  any waits: List<Stay> {
    waits.size == count and waits_fit(waits, answers, left_out else -1)
  }
}

// Even without this person no unbroken waits fit, so somebody else must have left the queue.
pub spec fn is_cleared(person: Person, answers: Answers, count: Int) -> Bool {
  not have_a_fit(answers, count, person)
}

// What counts as a proof. It's about the answers alone, however the code searches them.
pub spec fn clear_all_but(answers: Answers, count: Int, accused: Person) -> Bool {
  every other in 0..count { other == accused or is_cleared(other, answers, count) }
}

// What asking everybody about everybody would tell.
pub fn all_answers(day: Timeline) -> Answers {
  claim are_truthful(result, day) and are_complete(result, day.size())

  var answers = Answers {}
  for high in 0..day.size() {
    for low in 0..high {
      invariant are_complete(answers, high)
      invariant every asked in 0..low { answers.known.has(Pair { low: asked, high }) }

      answers.known[Pair { low, high }] = day.met(low, high)
    }
  }

  answers
}
