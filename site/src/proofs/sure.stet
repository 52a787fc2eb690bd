part of sure_ways

// The definitions of a filling and a sure way, and what follows from them.
import ../answers {
  are_among, are_complete, are_truthful, have_a_fit, is_missing, is_part_of, waits_fit,
}
import ../mystery { Mystery, asking_everything_proves_it, culprit_is_in_every_ring }
import ../rings { Ring, hold_a_proof, is_ring }

// The rings in the answers clear everyone but this person.
pub spec fn is_only_suspect(person: Person, answers: Answers, count: Int) -> Bool {
  0 <= person < count and hold_a_proof(answers, count, person) and every ring: Ring {
    if is_ring(answers, ring) { ring.has(person) }
  }
}

pub spec fn leave_one_suspect(answers: Answers, count: Int) -> Bool {
  any person in 0..count { is_only_suspect(person, answers, count) }
}

pub spec fn is_filling(whole: Answers, answers: Answers, count: Int) -> Bool {
  is_part_of(answers, whole)
    and are_among(whole, count)
    and are_complete(whole, count)
    and any culprit in 0..count {
      is_only_suspect(culprit, whole, count) and have_a_fit(whole, count, culprit)
    }
}

// The list has each filling, though perhaps with its answers in another order, and nothing else.
spec fn are_the_fillings(listed: [Filling], answers: Answers, count: Int) -> Bool {
  (every filling in listed { is_filling(filling.answers, answers, count) })
    and every whole: Answers {
      if is_filling(whole, answers, count) {
        any filling in listed { is_part_of(whole, filling.answers) }
      }
    }
}

// `more` is these answers and one about the pair, with which some filling agrees.
spec fn may_follow(more: Answers, pair: Pair, answers: Answers, count: Int) -> Bool {
  more.known.has(pair)
    and (every other: Pair {
      other == pair or more.known.get(other) == answers.known.get(other)
    })
    and any whole: Answers { is_filling(whole, more, count) }
}

// The pair is missing, and in every filling its answer leaves one suspect or another sure question.
pub spec fn begins_sure_way(pair: Pair, answers: Answers, count: Int, left: Int) -> Bool {
  left > 0 and is_missing(pair, answers, count) and every more: Answers {
    if may_follow(more, pair, answers, count) {
      leave_one_suspect(more, count)
        or any next: Pair { begins_sure_way(next, more, count, left - 1) }
    }
  }
}

pub spec fn has_sure_way(answers: Answers, count: Int, left: Int) -> Bool {
  leave_one_suspect(answers, count)
    or any pair: Pair { begins_sure_way(pair, answers, count, left) }
}

// What really happened is always one of the fillings, so a sure way works in the real case.
pub proof fn the_day_is_a_filling(mystery: Mystery, answers: Answers) {
  require are_truthful(answers, mystery.day)
  claim is_filling(mystery.truth, answers, mystery.size())

  asking_everything_proves_it(mystery, mystery.truth)
  prove every ring: Ring {
    if is_ring(mystery.truth, ring) { ring.has(mystery.culprit) }
  } by {
    culprit_is_in_every_ring(mystery, mystery.truth, ring)
  }

  // Everyone else's real waits are the ones that fit.
  prove waits_fit(mystery.day.stays, mystery.truth, mystery.culprit)
}

// Whatever the day, a file with a sure way in three needs no luck. Following it takes at most three
// true answers, whose rings prove the real culprit. The page never calls this.
pub fn reasoning_is_enough(mystery: Mystery, file: Answers) -> ProofOnly<Bool> {
  require are_truthful(file, mystery.day)
  claim result

  count = mystery.size()
  proof the_day_is_a_filling(mystery, file)
  after = after_sure_way(file, count, 3, mystery.truth)
  prove are_truthful(after, mystery.day)
  prove every ring: Ring {
    if is_ring(after, ring) { ring.has(mystery.culprit) }
  }

  proof_only(
    are_truthful(after, mystery.day)
      and after.size() <= file.size() + 3
      and if has_sure_way(file, count, 3) { hold_a_proof(after, count, mystery.culprit) }
  )
}

proof fn spare_questions_do_no_harm(pair: Pair, answers: Answers, count: Int, few: Int, left: Int) {
  require few <= left and begins_sure_way(pair, answers, count, few)
  claim begins_sure_way(pair, answers, count, left)

  prove every more: Answers {
    every next: Pair {
      if begins_sure_way(next, more, count, few - 1) {
        begins_sure_way(next, more, count, left - 1)
      }
    }
  } by {
    spare_questions_do_no_harm(next, more, count, few - 1, left - 1)
  }
}

spec fn are_alike(one: Answers, other: Answers) -> Bool {
  every pair: Pair { one.known.get(pair) == other.known.get(pair) }
}

// It doesn't matter in which order the answers came.
proof fn same_sure_ways(one: Answers, other: Answers, count: Int, left: Int) {
  require are_alike(one, other) and has_sure_way(one, count, left)
  claim has_sure_way(other, count, left)
}

// Answers that lack nothing are their own only filling, if they have one.
proof fn nothing_to_fill(whole: Answers, answers: Answers, count: Int) {
  require are_complete(answers, count) and is_filling(whole, answers, count)
  claim are_alike(whole, answers)
  claim any culprit in 0..count {
    is_only_suspect(culprit, answers, count) and have_a_fit(answers, count, culprit)
  }

  prove are_alike(whole, answers)
  prove every person in 0..count {
    if is_only_suspect(person, whole, count) { is_only_suspect(person, answers, count) }
  }
}
