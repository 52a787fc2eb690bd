// A trail is the people whom the player has traced so far, in the hope that they make a ring.
import ./answers { Answers, Pair, is_part_of }
import ./rings { are_neighbors, is_ring, shortest_ring }
import ./timeline { Person }

pub type Review =
  | ring
  | too_short
  // Two people who follow each other never met.
  | broken(Pair)
  // Two people met who wouldn't be neighbors in any ring that begins like this.
  | shortcut(Pair)
  // The last never met the first, so it needs more people.
  | open(Pair)
  // It may be a ring, and these questions would settle it.
  | unasked(List<Pair>)

pub fn review(answers: Answers, trail: [Person]) -> Review {
  claim (result == :ring) == is_ring(answers, trail)

  if is_ring(answers, trail) { return :ring }
  is_long_enough = trail.size >= shortest_ring
  for second in 1..trail.size {
    for first in 0..second {
      pair = Pair(trail[first], trail[second])
      met = answers.known.get(pair) else continue
      closes = is_long_enough and second - first == trail.size - 1
      if second - first == 1 and not met { return :broken(pair) }
      if second - first > 1 and met and not closes { return :shortcut(pair) }
    }
  }

  if not is_long_enough { return :too_short }
  ends = Pair(trail[0], trail[trail.size - 1])
  if answers.known.get(ends) == false { return :open(ends) }
  :unasked((links(trail) + crossings(trail)).filter(pair => not answers.known.has(pair)))
}

// `supposed` has the player's guesses as well. A fault in the real answers comes first, so that
// nobody spends a question on a guess for the sake of a loop that's lost anyway.
pub fn review_in_pencil(answers: Answers, supposed: Answers, trail: [Person]) -> Review {
  claim if is_part_of(answers, supposed) { (result == :ring) == is_ring(supposed, trail) }

  // A trail never asks for what's penciled.
  claim if result is :unasked(pairs) {
    every pair in pairs { not supposed.known.has(pair) }
  }

  real = review(answers, trail)
  if real is :broken(_) | :shortcut(_) { real } else { review(supposed, trail) }
}

// The pairs of neighbors round a ring, who have to have met.
pub fn links(ring: [Person]) -> List<Pair> {
  List.filled_by(ring.size, place => Pair(ring[place], ring[(place + 1) % ring.size]))
}

// The pairs across a ring, who mustn't have met.
pub fn crossings(ring: [Person]) -> List<Pair> {
  var pairs = List<Pair>()
  for second in 0..ring.size {
    for first in 0..second {
      if not are_neighbors(first, second, ring.size) { pairs.push(Pair(ring[first], ring[second])) }
    }
  }

  pairs
}
