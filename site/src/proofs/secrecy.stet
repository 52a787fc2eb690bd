part of inquiry

// An open case gives nothing away but its answers. The page never calls this.

// Two open cases, perhaps with different days and culprits, are the same in all that the page can
// read of them.
spec fn look_alike(one: Inquiry, other: Inquiry) -> Bool {
  one.accusation is none
    and one.size() == other.size()
    and other.accusation is none
    and identical(one.on_file, other.on_file)
    and identical(one.answers, other.answers)
    and (one.pinned, one.hints, one.has_hint) == (other.pinned, other.hints, other.has_hint)
}

// The hidden day shows only in the answers. Two cases that look alike allow the same moves, and go
// on looking alike until they answer a question differently, or are both closed.
pub fn only_answers_tell_cases_apart(
  take one: Inquiry,
  take other: Inquiry,
  move: Move,
) -> ProofOnly<Bool> {
  claim result

  spec were_alike = look_alike(one, other)
  is_allowed_alike = one.play(move) == other.play(move)
  is_answered_differently =
    move is :ask(pair) and one.answers.known.get(pair) != other.answers.known.get(pair)
  are_closed = one.accusation is not none and other.accusation is not none
  proof_only(
    if were_alike {
      is_allowed_alike and (look_alike(one, other) or is_answered_differently or are_closed)
    }
  )
}
