import random
import ./helpers { answers_from, arrangements, groups, random_answers }

const square = "0+1 1+2 2+3 3+0 0-2 1-3"

test "four in a loop are a ring, from any start and in either direction" {
  answers = answers_from(square)
  expect is_ring(answers, [0, 1, 2, 3]) and is_ring(answers, [2, 1, 0, 3])
  expect not is_ring(answers, [0, 2, 1, 3])
  expect find_rings(answers, 4) == [[0, 1, 2, 3]]
}

test "a ring needs every one of its answers" {
  missing = each(0..6)
  var words = square.words().list()
  _ = words.remove(missing)
  answers = answers_from(words.join(" "))
  expect not is_ring(answers, [0, 1, 2, 3]) and find_rings(answers, 4).is_empty()
}

test "a triangle, a loop with a shortcut, and going back and forth aren't rings" {
  expect not is_ring(answers_from("0+1 1+2 2+0"), [0, 1, 2])
  expect not is_ring(answers_from("0+1 1+2 2+3 3+0 0+2 1-3"), [0, 1, 2, 3])
  expect not is_ring(answers_from(square), [0, 1, 0, 1])
}

test "the search finds the same rings as trying every order, once each" (seed: u32) {
  answers = random_answers(6, seed)
  var expected = Set<List<Int>>()
  for size in 4..=6 {
    for row in arrangements(6, size) {
      if is_ring(answers, row) { expected.add(row.sorted()) }
    }
  }

  found = find_rings(answers, 6)
  expect found.size == expected.size
  expect Set.of(found.map(ring => ring.sorted())) == expected
}

// A ring, put another way: every pair was asked, each met two of the others, and it's in one piece.
fn could_stand_in_a_ring(answers: Answers, group: [Person]) -> Bool {
  if group.size < 4 { return false }
  for person in group {
    if group.count(other => answers.get(person, other) == true) != 2 { return false }
    if group.count(other => answers.get(person, other) == false) != group.size - 3 { return false }
  }

  var reached = group[..1].map(person => person)
  for _ in group {
    reached = group.filter(person => {
      reached.any(other => other == person or answers.get(person, other) == true)
    })
  }

  reached.size == group.size
}

// Long rings almost never come about by chance, so one is planted among the random answers.
test "among ten people, the search finds each group that makes a ring, of any size" (seed: u32) {
  size = each(4..=10)
  var rng = random.new(seed), answers = random_answers(10, seed)
  planted = rng.sample(List.filled_by(10, person => person), size)
  for second in 0..size {
    for first in 0..second {
      answers.known[Pair(planted[first], planted[second])] =
        second == first + 1 or (first, second) == (0, size - 1)
    }
  }

  found = find_rings(answers, 10)
  members = found.map(ring => ring.sorted())
  expect members.has(planted.sorted())
  expect members.sorted() == groups(10).filter(it => could_stand_in_a_ring(answers, it)).sorted()
  expect found == found.sorted_by(ring => ring.size)
}

test "overlapping rings leave only those whom they share" {
  expect suspects([], 3) == [0, 1, 2]
  expect suspects([[0, 1, 2, 3], [2, 3, 4, 5]], 7) == [2, 3]
  expect not singles_out([[0, 1, 2, 3], [2, 3, 4, 5]], 7, 3)
  expect singles_out([[0, 1, 2, 3], [3, 4, 5, 6]], 7, 3)
  expect not singles_out([[0, 1, 2, 3], [3, 4, 5, 6]], 7, 2)
}

test "the shortlist leaves out rings that add nothing" {
  rings: List<Ring> = [[0, 1, 2, 3], [0, 1, 2, 6], [0, 4, 5, 6], [0, 4, 5, 3]]
  expect shortlist(rings, 7) == [[0, 1, 2, 3], [0, 4, 5, 6]]
}
