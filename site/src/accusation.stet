// How an accusation is judged.
import ./answers { Answers, are_truthful, clear_all_but, is_cleared, waits_fit }
import ./fitting { can_fit }
import ./mystery { Mystery }
import ./rings { Ring, find_rings, hold_a_proof, is_ring, misses_no_ring, rings_are_enough }
import ./timeline { Person }

pub type Verdict = proved | lucky | wrong

pub data Accusation {
  person: Person,
  verdict: Verdict,
  // Every ring in the answers, whether or not the player had pinned it.
  evidence: List<Ring>,
  // The other people whom the answers don't clear.
  uncleared: List<Person>,
}

// Only an innocent's accusation is called wrong. It's called proved just when the answers that were
// collected clear everyone else, and so whenever they hold a proof by rings.
pub spec fn is_just(made: Accusation, answers: Answers, mystery: Mystery) -> Bool {
  count = mystery.size()
  names_the_uncleared = every other: Person {
    made.uncleared.has(other)
      == (0 <= other < count and other != made.person and not is_cleared(other, answers, count))
  }

  (every ring in made.evidence { is_ring(answers, ring) })
    and misses_no_ring(made.evidence, answers)
    and names_the_uncleared
    and (made.verdict == :proved) == clear_all_but(answers, count, made.person)
    and (made.verdict == :proved or not hold_a_proof(answers, count, made.person))
    and (made.verdict == :wrong) == (made.person != mystery.culprit)
}

// Whether it's proved is decided from the answers alone. The hidden day only tells luck from error.
pub fn judge(person: Person, answers: Answers, mystery: Mystery) -> Accusation {
  require are_truthful(answers, mystery.day)
  claim result.person == person and is_just(result, answers, mystery)

  count = mystery.size()
  var uncleared = List<Person>()
  for other in 0..count {
    invariant every earlier: Person {
      uncleared.has(earlier)
        == (0 <= earlier < other and earlier != person and not is_cleared(earlier, answers, count))
    }

    if other != person and can_fit(answers, count, left_out: other) { uncleared.push(other) }
  }

  prove if clear_all_but(answers, count, person) { person == mystery.culprit } by {
    proof_leaves_no_doubt(answers, person, mystery)
  }

  proof rings_are_enough(answers, count, person)
  verdict: Verdict = if uncleared.is_empty() {
    :proved
  } else if person == mystery.culprit {
    :lucky
  } else {
    :wrong
  }

  Accusation { person, verdict, evidence: find_rings(answers, count), uncleared }
}

// If the answers prove an accusation, it's right in every case that could have given those answers.
pub proof fn proof_leaves_no_doubt(answers: Answers, accused: Person, any_case: Mystery) {
  require are_truthful(answers, any_case.day) and clear_all_but(answers, any_case.size(), accused)
  claim accused == any_case.culprit

  // Everyone else's real waits fit the answers, so the culprit is never cleared.
  prove waits_fit(any_case.day.stays, answers, any_case.culprit)
}
