// A ring is four or more people, each of whom met their two neighbors in it and nobody else in it.
// They can't all have waited just once, so whoever left the queue is in every ring.
import ./answers { Answers, Pair, are_among, clear_all_but, is_cleared, waits_fit }
import ./timeline { Person, Stay }

part proofs/walks

pub const shortest_ring = 4

// The people in their order round the ring.
pub type Ring = List<Person>

// Whether two places in a ring of this size are side by side, given that `first < second`.
pub fn are_neighbors(first: Int, second: Int, size: Int) -> Bool {
  second - first == 1 or second - first == size - 1
}

// A pair that hasn't been asked counts for nothing, whether it's a link or lies across the ring.
pub fn is_ring(answers: Answers, people: [Person]) -> Bool {
  claim result
    == (people.size >= shortest_ring and every second in 0..people.size {
      every first in 0..second {
        answers.get(people[first], people[second]) == are_neighbors(first, second, people.size)
      }
    })

  if people.size < shortest_ring { return false }
  for second in 0..people.size {
    for first in 0..second {
      must_meet = are_neighbors(first, second, people.size)
      if answers.get(people[first], people[second]) != must_meet { return false }
    }
  }

  true
}

// Take the member who leaves first. Both neighbors met them and leave no sooner, so both are there
// in that member's last minute. Then the neighbors met each other, which a ring doesn't allow.
pub proof fn ring_fits_no_waits(answers: Answers, ring: [Person], left_out: Person, waits: [Stay]) {
  require is_ring(answers, ring) and not ring.has(left_out)
  claim not waits_fit(waits, answers, left_out)

  if waits_fit(waits, answers, left_out) {
    place = first_to_leave(ring, waits, ring.size)
    before = if place == 0 { ring.size - 1 } else { place - 1 }
    after = if place == ring.size - 1 { 0 } else { place + 1 }

    // Both neighbors overlap the one who leaves first.
    link_holds(answers, ring, left_out, waits, place, before)

    // So both are there in that member's last minute.
    link_holds(answers, ring, left_out, waits, place, after)

    // The two neighbors lie across the ring from each other, so they never met.
    link_holds(answers, ring, left_out, waits, before, after)
  }
}

// Which of the ring's first `count` places has the wait that ends soonest.
spec fn first_to_leave(ring: [Person], waits: [Stay], count: Int) -> Int {
  require 1 <= count <= ring.size and every person in ring { 0 <= person < waits.size }
  claim 0 <= result < count
  claim every place in 0..count { waits[ring[result]].to <= waits[ring[place]].to }

  if count == 1 { return 0 }
  soonest = first_to_leave(ring, waits, count - 1)
  if waits[ring[count - 1]].to < waits[ring[soonest]].to { count - 1 } else { soonest }
}

// If waits fit the answers, two members' waits overlap just when they're neighbors in the ring.
proof fn link_holds(
  answers: Answers,
  ring: [Person],
  left_out: Person,
  waits: [Stay],
  i: Int,
  j: Int,
) {
  require is_ring(answers, ring) and not ring.has(left_out) and waits_fit(waits, answers, left_out)
  require 0 <= i < ring.size and 0 <= j < ring.size and i != j
  claim 0 <= ring[i] < waits.size and 0 <= ring[j] < waits.size
  claim waits[ring[i]].overlaps(waits[ring[j]]) == are_neighbors(min(i, j), max(i, j), ring.size)
}

pub spec fn are_same_people(one: [Person], other: [Person]) -> Bool {
  one.size == other.size
    and (every person in one { other.has(person) })
    and (every person in other { one.has(person) })
}

// Each ring that the answers hold is among these, though perhaps from another start or reversed.
pub spec fn misses_no_ring(rings: [Ring], answers: Answers) -> Bool {
  every ring: Ring {
    if is_ring(answers, ring) {
      any found in rings { are_same_people(found, ring) }
    }
  }
}

// Every ring that the answers show among `count` people, once each, with the shortest first.
pub fn find_rings(answers: Answers, count: Int) -> List<Ring> {
  claim every ring in result { is_ring(answers, ring) }
  claim if are_among(answers, count) { misses_no_ring(result, answers) }

  var found = List<Ring>()
  for start in 0..count {
    invariant every ring: Ring {
      if is_walked(answers, count, ring) and ring[0] < start { found.has(ring) }
    }

    close_paths(answers, count, [start], edit found)
  }

  found.sort_by(ring => ring.size)
  rings = found.filter(ring => is_ring(answers, ring))

  // Every ring was found in the search's own order, and each other order has the same people.
  prove every ring: Ring {
    if are_among(answers, count) and is_ring(answers, ring) {
      any other in rings { are_same_people(other, ring) }
    }
  } by {
    walk_is_enough(answers, count, ring, rings)
  }

  rings
}

// A ring in the one order in which the search comes upon it, which close_paths describes.
spec fn is_walked(answers: Answers, count: Int, ring: [Person]) -> Bool {
  is_ring(answers, ring)
    and 0 <= ring[0]
    and ring[1] < ring[ring.size - 1]
    and every place in 1..ring.size { ring[0] < ring[place] < count }
}

spec fn goes_on_from(ring: [Person], path: [Person]) -> Bool {
  path.size < ring.size and every place in 0..path.size { ring[place] == path[place] }
}

// Grows a path that has no shortcuts in every way, and keeps those that come back to the start. To
// find a ring only once, it's walked from its lowest number, toward the lower of the two neighbors.
fn close_paths(answers: Answers, count: Int, path: [Person], edit found: List<Ring>) {
  claim every ring in old found { found.has(ring) }
  claim every ring: Ring {
    if is_walked(answers, count, ring) and goes_on_from(ring, path) { found.has(ring) }
  }

  (start, last) = (path[0], path[path.size - 1])
  for next in start + 1..count {
    invariant every ring: Ring {
      if is_walked(answers, count, ring) and goes_on_from(ring, path) and ring[path.size] < next {
        found.has(ring)
      }
    }

    if answers.get(last, next) != true { continue }
    if path.size == 1 {
      close_paths(answers, count, [start, next], edit found)
      continue
    }

    if path[1..path.size - 1].any(other => answers.get(other, next) != false) { continue }
    closes = answers.get(start, next) else continue
    if not closes {
      close_paths(answers, count, path + [next], edit found)
    } else if path.size + 1 >= shortest_ring and path[1] < next {
      found.push(path + [next])
    }
  }
}

// Those who are in every one of the rings. Each ring clears everyone who's outside it.
pub fn suspects(rings: [Ring], count: Int) -> List<Person> {
  claim every person: Person {
    result.has(person) == (0 <= person < count and every ring in rings { ring.has(person) })
  }

  claim every later in 0..result.size {
    every earlier in 0..later { result[earlier] < result[later] }
  }

  var left = List<Person>()
  for person in 0..count {
    if rings.all(ring => ring.has(person)) { left.push(person) }
  }

  left
}

pub fn singles_out(rings: [Ring], count: Int, person: Person) -> Bool {
  claim result == every other in 0..count {
    other == person or any ring in rings { not ring.has(other) }
  }

  suspects(rings, count).all(suspect => suspect == person)
}

// A proof by rings: for each other person, the answers hold a ring that leaves them out. This is
// about the answers alone, whatever a search finds in them.
pub spec fn hold_a_proof(answers: Answers, count: Int, accused: Person) -> Bool {
  every other in 0..count {
    other == accused or any ring: Ring { is_ring(answers, ring) and not ring.has(other) }
  }
}

// Each ring clears everyone who's outside it, so a proof by rings is a proof.
pub proof fn rings_are_enough(answers: Answers, count: Int, accused: Person) {
  claim if hold_a_proof(answers, count, accused) { clear_all_but(answers, count, accused) }

  prove every other in 0..count {
    every ring: Ring {
      if is_ring(answers, ring) and not ring.has(other) { is_cleared(other, answers, count) }
    }
  } by {
    prove every waits: List<Stay> { not waits_fit(waits, answers, other) } by {
      ring_fits_no_waits(answers, ring, other, waits)
    }
  }
}

// A few of the rings that clear as many people as all of them do. Earlier ones win a tie.
pub fn shortlist(rings: [Ring], count: Int) -> List<Ring> {
  claim every ring in result { rings.has(ring) }
  claim every person in 0..count {
    result.all(ring => ring.has(person)) == rings.all(ring => ring.has(person))
  }

  var chosen = List<Ring>()
  while most_telling(rings, suspects(chosen, count)) is some(ring) { chosen.push(ring) }
  chosen
}

// The ring that would clear the most of these people, if any would clear one.
pub fn most_telling(rings: [Ring], people: [Person]) -> Ring? {
  claim match result {
    some(ring) => rings.has(ring) and any person in people { not ring.has(person) }
    none => every ring in rings {
      every person in people { ring.has(person) }
    }
  }

  rings.filter(ring => count_cleared(ring, people) > 0).min_by(ring => -count_cleared(ring, people))
}

pub fn count_cleared(ring: [Person], people: [Person]) -> Int {
  people.count(person => not ring.has(person))
}
