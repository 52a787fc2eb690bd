// A case that's fair to deal: exactly one person can be the one who left.
import ./answers { Answers, all_answers, are_complete, are_truthful, waits_fit }
import ./rings {
  Ring, find_rings, hold_a_proof, is_ring, misses_no_ring, ring_fits_no_waits, singles_out,
}
import ./timeline { Comeback, Person, Stay, Timeline }

pub type Mystery {
  pub readonly day: Timeline,
  pub readonly culprit: Person,
  // The time from the end of the culprit's first stay to the start of their second.
  pub readonly absence: Stay,
  pub readonly truth: Answers,
  pub readonly rings: List<Ring>,
}
  claim @day.has(@culprit) and @day.stays[@culprit].to == @absence.from
  claim @day.comeback is some(back) and back.person == @culprit and back.stay.from == @absence.to
  claim are_truthful(@truth, @day) and are_complete(@truth, @day.size())
  claim every ring in @rings { is_ring(@truth, ring) }
  claim misses_no_ring(@rings, @truth)
  claim singles_out(@rings, @day.size(), @culprit)

// This is none unless someone leaves and comes back, and the day's rings single them out.
pub fn Mystery.of(day: Timeline) -> Mystery? {
  claim if result is some(mystery) { mystery.day == day }

  back = try day.comeback
  if not day.has(back.person) { return none }
  (left, returned) = (day.stays[back.person].to, back.stay.from)
  if returned <= left { return none }

  truth = all_answers(day)
  rings = find_rings(truth, day.size())
  if not singles_out(rings, day.size(), back.person) { return none }
  Mystery { day, culprit: back.person, absence: Stay { from: left, to: returned }, truth, rings }
}

pub fn Mystery.size(self) -> Int { @day.size() }

// With `left_out` removed, these unbroken waits give exactly the meetings that there were.
pub spec fn explains(waits: [Stay], day: Timeline, left_out: Person) -> Bool {
  waits.size == day.size() and every high in 0..day.size() {
    every low in 0..high {
      low == left_out or high == left_out or waits[low].overlaps(waits[high]) == day.met(low, high)
    }
  }
}

// In every case, removing the culprit makes the meetings fit unbroken waits, and no waits at all
// fit after removing anyone else.
pub proof fn only_the_culprit_can_be_removed(mystery: Mystery, other: Person, waits: [Stay]) {
  require mystery.day.has(other) and other != mystery.culprit
  claim explains(mystery.day.stays, mystery.day, mystery.culprit)
  claim not explains(waits, mystery.day, other)

  if mystery.rings.first_where(ring => not ring.has(other)) is some(ring) {
    ring_fits_no_waits(mystery.truth, ring, other, waits)
  }
}

// Every case can be proved: whoever has asked everything holds a proof against the culprit.
pub proof fn asking_everything_proves_it(mystery: Mystery, answers: Answers) {
  require are_truthful(answers, mystery.day) and are_complete(answers, mystery.size())
  claim hold_a_proof(answers, mystery.size(), mystery.culprit)

  prove every ring in mystery.rings { is_ring(answers, ring) }
}

// No ring of truthful answers leaves the culprit out, so a ring never clears the wrong person.
pub proof fn culprit_is_in_every_ring(mystery: Mystery, answers: Answers, ring: [Person]) {
  require are_truthful(answers, mystery.day) and is_ring(answers, ring)
  claim ring.has(mystery.culprit)

  if not ring.has(mystery.culprit) {
    ring_fits_no_waits(answers, ring, mystery.culprit, mystery.day.stays)
  }
}
