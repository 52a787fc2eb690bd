// A tangle is some answers that no unbroken waits fit, and from which none can be spared. Like a
// ring, it clears everyone who's outside it.
import ./answers { Answers }
import ./fitting { can_fit }
import ./timeline { Person }

// `cleared` is who's outside it, of the people whom it was found for.
pub data Tangle { answers: Answers, cleared: List<Person> }

// Tangles that between them clear each of these people whom the answers clear.
pub fn find_tangles(answers: Answers, count: Int, people: [Person]) -> List<Tangle> {
  var found = List<Tangle>()
  for person in people {
    if is_cleared_by(found, person) or can_fit(answers, count, left_out: person) { continue }
    still_to_clear = people.filter(other => not is_cleared_by(found, other))
    everyone = List.filled_by(count, other => other)

    // With fewer people in it, a tangle clears more, and is easier to read.
    fewer = with_fewer_people(answers.without_person(person), count, still_to_clear + everyone)
    fewest = with_none_to_spare(fewer, count)
    cleared = people.filter(other => not fewest.mentions(other))
    found.push(Tangle { answers: fewest, cleared })
  }

  only_the_needed(found)
}

fn is_cleared_by(tangles: [Tangle], person: Person) -> Bool {
  tangles.any(tangle => tangle.cleared.has(person))
}

// Drops each of these people in turn, unless waits would then fit.
fn with_fewer_people(answers: Answers, count: Int, people: [Person]) -> Answers {
  var kept = answers
  for person in people {
    fewer = kept.without_person(person)
    if not can_fit(fewer, count) { kept = fewer }
  }

  kept
}

// One pass is enough, since an answer that's needed is still needed once others have gone.
fn with_none_to_spare(answers: Answers, count: Int) -> Answers {
  var kept = answers
  for pair, _ in answers.known {
    fewer = kept.without_pair(pair)
    if not can_fit(fewer, count) { kept = fewer }
  }

  kept
}

// Later tangles may clear all whom an earlier one does.
fn only_the_needed(tangles: [Tangle]) -> List<Tangle> {
  var kept = List<Tangle>()
  for place, tangle in tangles {
    later = tangles[place + 1..]
    is_spare =
      tangle.cleared.all(person => is_cleared_by(kept, person) or is_cleared_by(later, person))
    if not is_spare { kept.push(tangle) }
  }

  kept
}
