// Small builders of answers, days and cases, which the tests share.
import random
import ./answers { Answers, Pair }
import ./cases { CaseId, Queue }
import ./timeline { Comeback, Stay, Timeline }

// Reads answers such as "0+1 0-2", which says that 0 met 1 and never met 2.
pub fn answers_from(text: Str) -> Answers {
  var answers = Answers {}
  for word in text.words() {
    answers.known[Pair(Int(word[0] - '0'), Int(word[2] - '0'))] = word[1] == '+'
  }

  answers
}

// Random answers for `count` people, of which about one in eight is missing.
pub fn random_answers(count: Int, seed: u32) -> Answers {
  var rng = random.new(seed), answers = Answers {}
  for high in 0..count {
    for low in 0..high {
      if rng.below(8) > 0 { answers.known[Pair { low, high }] = rng.chance(0.5) }
    }
  }

  answers
}

// Every way to put `size` of the people in a row.
pub fn arrangements(count: Int, size: Int) -> List<List<Int>> {
  if size == 0 { return [[]] }
  var rows = List<List<Int>>()
  for row in arrangements(count, size - 1) {
    for next in 0..count {
      if not row.has(next) { rows.push(row + [next]) }
    }
  }

  rows
}

// Every way to choose some of the people, each in order of number.
pub fn groups(count: Int) -> List<List<Int>> {
  if count == 0 { return [[]] }
  groups(count - 1).flat_map(group => [group, group + [count - 1]])
}

pub fn stay(from: Int, to: Int) -> Stay { Stay { from, to } }

// Person 0 is away from 100 to 300, and 1-2-3 and 4-5-6 each span that time.
pub const two_chains = Timeline {
  stays: [
    stay(0, 100), stay(50, 160), stay(150, 250), stay(240, 350), stay(60, 170), stay(140, 260),
    stay(230, 360),
  ],
  comeback: Comeback { person: 0, stay: stay(300, 400) },
}

// The questions that ask each of these people about each of the others.
pub fn pairs_among(people: [Int]) -> List<Pair> {
  var pairs = List<Pair>()
  for place, person in people {
    for other in people[..place] { pairs.push(Pair(person, other)) }
  }

  pairs
}

// Reads pairs such as "Cleo-Gus Edie-Hana", of the people in bakery-1.
pub fn first_pairs(text: Str) -> List<Pair> {
  names = ["Cleo", "Edie", "Gus", "Hana", "Ivo", "Kofi", "Lola"]
  text.words().list().map(word => {
    people = word.split('-').list().map(name => names.find(name) else panic("nobody is {name}"))
    Pair(people[0], people[1])
  })
}

// With the day of bakery-1, a file that lacks these makes a good cold case.
pub const good_gaps = first_pairs("Cleo-Gus Cleo-Ivo Cleo-Lola Edie-Hana Edie-Kofi Hana-Lola")

// One that lacks these can be proved in three questions, but only by luck.
pub const unsure_gaps = first_pairs("Edie-Kofi Gus-Hana Gus-Ivo Gus-Lola Hana-Kofi Ivo-Kofi")

pub fn all_but(truth: Answers, gaps: [Pair]) -> Answers {
  Answers { known: truth.known.filter((pair, _) => not gaps.has(pair)) }
}

pub const cold_cases = Queue.all.flat_map(queue => List.filled_by(40, i => CaseId {
  queue,
  number: i + 1,
  is_cold: true,
}))
