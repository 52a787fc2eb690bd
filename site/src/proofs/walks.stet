part of rings

// The search walks each ring in just one order, and misses nothing by that. Turn any ring so that
// it starts at its lowest number, and flip it if the other neighbor is the lower one.
proof fn walk_is_enough(answers: Answers, count: Int, ring: Ring, rings: [Ring]) {
  require are_among(answers, count) and is_ring(answers, ring)
  require every walked: Ring {
    if is_walked(answers, count, walked) { rings.has(walked) }
  }

  claim any found in rings { are_same_people(found, ring) }

  start = lowest_place(ring, ring.size)
  turned = turned_to(ring, start)
  turning_keeps_a_ring(answers, ring, start)
  members_differ(answers, count, turned)
  if turned[1] > turned[turned.size - 1] {
    flipping_keeps_a_ring(answers, turned)
    prove is_walked(answers, count, flipped(turned))
    prove are_same_people(flipped(turned), ring)
  }
}

// Which of the ring's first `count` places has the lowest number.
spec fn lowest_place(ring: [Person], count: Int) -> Int {
  require 1 <= count <= ring.size
  claim 0 <= result < count and every place in 0..count { ring[result] <= ring[place] }

  if count == 1 { return 0 }
  lowest = lowest_place(ring, count - 1)
  if ring[count - 1] < ring[lowest] { count - 1 } else { lowest }
}

spec fn turned_to(ring: Ring, start: Int) -> Ring {
  require 0 <= start < ring.size

  ring[start..] + ring[..start]
}

// The same start, but the other way round.
spec fn flipped(ring: Ring) -> Ring {
  require ring.size > 0

  [ring[0]] + ring[1..].reversed()
}

proof fn turning_keeps_a_ring(answers: Answers, ring: Ring, start: Int) {
  require is_ring(answers, ring) and 0 <= start < ring.size
  claim is_ring(answers, turned_to(ring, start)) and are_same_people(turned_to(ring, start), ring)
}

proof fn flipping_keeps_a_ring(answers: Answers, ring: Ring) {
  require is_ring(answers, ring)
  claim is_ring(answers, flipped(ring)) and are_same_people(flipped(ring), ring)
}

// Every two members have been asked about each other, and nobody is asked about themselves.
proof fn members_differ(answers: Answers, count: Int, ring: Ring) {
  require are_among(answers, count) and is_ring(answers, ring)
  claim every i in 0..ring.size { 0 <= ring[i] < count }
  claim every j in 0..ring.size {
    every i in 0..j { ring[i] != ring[j] }
  }
}
