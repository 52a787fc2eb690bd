// A tangle is some answers that no unbroken waits fit, and from which none can be spared. Like a
// ring, it clears everyone who's outside it.
import ./answers { Answers, Pair, are_among, have_a_fit, is_cleared, is_part_of, waits_fit }
import ./fitting { can_fit }
import ./timeline { Person, Stay, everyone }

// `cleared` is who's outside it, of the people whom it was found for.
pub data Tangle { answers: Answers, cleared: List<Person> }

// Some unbroken waits fit every answer but this one.
spec fn is_needed(needed: Pair, answers: Answers, count: Int) -> Bool {
  any waits: List<Stay> {
    waits.size == count and every pair, met in answers.known {
      pair == needed
        or (0 <= pair.low < pair.high < count and met == waits[pair.low].overlaps(waits[pair.high]))
    }
  }
}

// It's made of these answers, no waits fit it, it has none to spare, and by itself it clears those
// whom it names, who are all of `people` that it doesn't mention.
spec fn is_sound(tangle: Tangle, answers: Answers, count: Int, people: [Person]) -> Bool {
  held = tangle.answers
  is_part_of(held, answers)
    and not have_a_fit(held, count, none)
    and (every pair, _ in held.known { is_needed(pair, held, count) })
    and (every person in tangle.cleared { people.has(person) and is_cleared(person, held, count) })
    and every person in people {
      tangle.cleared.has(person) == every pair, _ in held.known { not pair.has(person) }
    }
}

// Each clears someone whom none of the others does.
spec fn are_all_needed(tangles: [Tangle]) -> Bool {
  every place in 0..tangles.size { adds_someone(tangles, place, []) }
}

spec fn adds_someone(tangles: [Tangle], place: Int, more: [Tangle]) -> Bool {
  require 0 <= place < tangles.size

  any person in tangles[place].cleared {
    not is_cleared_by(more, person) and every other in 0..tangles.size {
      other == place or not tangles[other].cleared.has(person)
    }
  }
}

// Tangles that between them clear each of these people whom the answers clear.
pub fn find_tangles(answers: Answers, count: Int, people: [Person]) -> List<Tangle> {
  require every pair, _ in answers.known { 0 <= pair.low < pair.high < count }
  claim every tangle in result { is_sound(tangle, answers, count, people) }
  claim every person in people {
    if is_cleared(person, answers, count) {
      any tangle in result { tangle.cleared.has(person) }
    }
  }

  claim are_all_needed(result)

  var found = List<Tangle>()
  for at, person in people {
    invariant every tangle in found { is_sound(tangle, answers, count, people) }
    invariant every earlier in people[..at] {
      if is_cleared(earlier, answers, count) { is_cleared_by(found, earlier) }
    }

    rest = answers.without_person(person)
    if is_cleared_by(found, person) or can_fit(rest, count) { continue }
    still_to_clear = people.filter(other => not is_cleared_by(found, other))

    // With fewer people in it, a tangle clears more, and is easier to read.
    fewer = with_fewer_people(rest, count, still_to_clear + everyone(count))
    fewest = with_none_to_spare(fewer, count)
    tangle = Tangle { answers: fewest, cleared: people.filter(other => not fewest.mentions(other)) }
    prove every pair, _ in tangle.answers.known { not pair.has(person) }
    prove not tangle.answers.mentions(person)
    prove tangle.cleared.has(person)
    prove is_sound(tangle, answers, count, people)
    found.push(tangle)
  }

  only_the_needed(found)
}

fn is_cleared_by(tangles: [Tangle], person: Person) -> Bool {
  tangles.any(tangle => tangle.cleared.has(person))
}

// Drops each of these people in turn, unless waits would then fit.
fn with_fewer_people(answers: Answers, count: Int, people: [Person]) -> Answers {
  proved require are_among(answers, count) and not have_a_fit(answers, count, none)
  claim is_part_of(result, answers) and not have_a_fit(result, count, none)

  var kept = answers
  for person in people {
    fewer = kept.without_person(person)
    if not can_fit(fewer, count) { kept = fewer }
  }

  kept
}

// One pass is enough, since an answer that's needed is still needed once others have gone.
fn with_none_to_spare(answers: Answers, count: Int) -> Answers {
  proved require are_among(answers, count) and not have_a_fit(answers, count, none)
  claim is_part_of(result, answers) and not have_a_fit(result, count, none)
  claim every pair, _ in result.known { is_needed(pair, result, count) }

  var kept = answers
  for pair, _ in answers.known {
    invariant is_part_of(kept, answers) and not have_a_fit(kept, count, none)
    invariant every tried, _ in kept.known { _rest.has(tried) or is_needed(tried, kept, count) }

    fewer = kept.without_pair(pair)
    if not can_fit(fewer, count) { kept = fewer }
  }

  kept
}

// Later tangles may clear all whom an earlier one does.
fn only_the_needed(tangles: [Tangle]) -> List<Tangle> {
  claim every tangle in result {
    any found in tangles { identical(found, tangle) }
  }

  claim every person: Person {
    if is_cleared_by(tangles, person) { is_cleared_by(result, person) }
  }

  claim are_all_needed(result)

  var kept = List<Tangle>()
  for place, tangle in tangles {
    invariant every person: Person {
      if is_cleared_by(tangles, person) {
        is_cleared_by(kept, person) or is_cleared_by(tangles[place..], person)
      }
    }

    invariant every at in 0..kept.size { adds_someone(kept, at, tangles[place..]) }

    later = tangles[place + 1..]
    is_spare =
      tangle.cleared.all(person => is_cleared_by(kept, person) or is_cleared_by(later, person))
    if not is_spare { kept.push(tangle) }
  }

  kept
}
