// One player's work on a case: the questions asked, the rings pinned up, and the accusation.
import json { Json }
import ./accusation { Accusation, is_just, judge }
import ./answers { Answers, Pair, are_truthful, is_part_of }
import ./hint_price { has_nothing_to_hint, price_of_hint }
import ./mystery { Mystery, culprit_is_in_every_ring }
import ./rings { Ring, is_ring, suspects }
import ./timeline { Person }

part proofs/secrecy

// A game is saved as its moves and never as its answers, so no saved text can forge evidence.
pub type Move = ask(Pair) | pin(Ring) | take_hint | accuse(Person)
pub Move is Json

pub const cold_questions = 3

pub type Inquiry {
  // This is private, so that nothing can show it before `solution` gives it out.
  mystery: Mystery,
  // The answers that a cold case opens with. This is none in an ordinary case.
  pub readonly on_file: Answers? = none,
  pub readonly answers: Answers = Answers {},
  pub readonly pinned: List<Ring> = [],
  pub readonly hints: Int = 0,
  // A hint stays up until the next question or ring.
  pub readonly has_hint: Bool = false,
  pub readonly accusation: Accusation? = none,
}
  claim are_truthful(@answers, @mystery.day)
  // A cold case has its whole file, and never more than three answers beyond it.
  claim if @on_file is some(file) {
    is_part_of(file, @answers) and file.size() <= @answers.size() <= file.size() + 3
  }
  claim every ring in @pinned { is_ring(@answers, ring) }
  claim if @accusation is some(made) { is_just(made, @answers, @mystery) }

// `gaps` is given for a cold case, whose file has the answer for every other pair.
pub fn Inquiry.new(take mystery: Mystery, gaps: List<Pair>? = none) -> Inquiry {
  claim has_file(result, gaps) and identical(result.answers, result.on_file else Answers {})
  claim result.pinned.is_empty() and result.hints == 0

  missing = gaps else return Inquiry { mystery }
  file = Answers { known: mystery.truth.known.filter((pair, _) => not missing.has(pair)) }
  prove every pair: Pair {
    if 0 <= pair.low < pair.high < mystery.size() {
      mystery.truth.known.has(Pair { low: pair.low, high: pair.high })
    }
  }

  Inquiry { mystery, on_file: file, answers: file }
}

spec fn has_file(inquiry: Inquiry, gaps: List<Pair>?) -> Bool {
  missing = gaps else return inquiry.on_file is none
  inquiry.on_file is some(file) and every pair: Pair {
    file.known.has(pair) == (0 <= pair.low < pair.high < inquiry.size() and not missing.has(pair))
  }
}

// This is how the page gets its inquiry, from moves that may have been tampered with.
pub fn Inquiry.resume(take mystery: Mystery, moves: [Move], gaps: List<Pair>? = none) -> Inquiry {
  claim identical(result.mystery, old mystery) and has_file(result, gaps)
  claim follows_from(result, moves)

  var inquiry = Inquiry(mystery, gaps: gaps)
  for at, move in moves {
    invariant identical(inquiry.mystery, old mystery) and follows_from(inquiry, moves[..at])
    invariant has_file(inquiry, gaps)

    _ = inquiry.play(move)
  }

  inquiry
}

// The answers are just those on file and those that were asked for while the case was open, unless
// the questions ran out. Each pinned ring was pinned by then, and the first accusation stands.
spec fn follows_from(inquiry: Inquiry, moves: [Move]) -> Bool {
  count = inquiry.size()
  has_what_was_asked = every pair: Pair {
    was_asked = 0 <= pair.low < pair.high < count and comes_in_time(:ask(pair), moves, count)
    if inquiry.answers.known.has(pair) {
      was_asked or (inquiry.on_file is some(file) and file.known.has(pair))
    } else {
      not was_asked or inquiry.questions_left() == 0
    }
  }

  has_what_was_asked
    and (every ring in inquiry.pinned { comes_in_time(:pin(ring), moves, count) })
    and match inquiry.accusation {
      some(made) => 0 <= made.person < count and comes_in_time(:accuse(made.person), moves, count)
      none => is_open_after(moves, count)
    }
}

spec fn comes_in_time(move: Move, moves: [Move], count: Int) -> Bool {
  any at in 0..moves.size { moves[at] == move and is_open_after(moves[..at], count) }
}

spec fn is_open_after(moves: [Move], count: Int) -> Bool {
  every move in moves { not (move is :accuse(person) and 0 <= person < count) }
}

// Returns false, and changes nothing, if the move isn't allowed or has already been made.
pub fn Inquiry.play(edit self, move: Move) -> Bool {
  claim if not result { identical(self, old self) }
  claim if old @accusation is not none { not result }
  claim identical(@mystery, old @mystery) and identical(@on_file, old @on_file)

  // An answer is only ever gained by asking for it, and is never lost.
  claim every pair, _ in @answers.known { (old @answers).known.has(pair) or move == :ask(pair) }
  claim every pair, met in (old @answers).known { @answers.known.get(pair) == met }

  // While the case is open, anyone can be asked about anyone else, until a cold case's questions
  // run out, and anyone can be accused.
  claim if old @accusation is none and move is :ask(pair) and 0 <= pair.low < pair.high < @size() {
    @answers.known.has(pair) or old @questions_left() == 0
  }

  claim if old @accusation is none and move is :accuse(person) and @mystery.day.has(person) {
    @accusation?.person == person
  }

  // Nothing else closes the case or pins a ring, and a ring that the answers hold can be pinned.
  claim if result and @accusation is some(made) {
    move == :accuse(made.person) and 0 <= made.person < @size()
  }

  claim @pinned == old @pinned + if result and move is :pin(ring) { [ring] } else { [] }
  claim if old @accusation is none and move is :pin(ring) and is_ring(@answers, ring) {
    any pinned in @pinned {
      pinned.size == ring.size and every person in ring { pinned.has(person) }
    }
  }

  // Only a new question or hint is counted, and then once.
  claim @answers.size() == (old @answers).size() + Int(result and move is :ask(_))
  claim @hints == old @hints + Int(result and move == :take_hint)
  claim if move is :ask(pair) and (old @answers).known.has(pair) { not result }

  // The page shows a hint either way. It goes uncounted only while the last one is still up, or
  // when it has nothing to tell.
  claim if old @accusation is none and move == :take_hint {
    result == (not old @has_hint and not has_nothing_to_hint(old self))
  }

  claim if result { @has_hint == (move == :take_hint) }

  if @accusation is not none { return false }
  match move {
    :ask(pair) => {
      is_valid = 0 <= pair.low < pair.high < @size()
      if not is_valid or @answers.known.has(pair) or @questions_left() == 0 { return false }
      @answers.known[pair] = @mystery.day.met(pair.low, pair.high)
    }
    :pin(ring) => {
      if not is_ring(@answers, ring) or @has_pinned(ring) { return false }
      @pinned.push(ring)
    }
    :take_hint => {
      if @has_hint or price_of_hint(self) == :free { return false }
      @hints += 1
    }
    :accuse(person) => {
      if not @mystery.day.has(person) { return false }
      @accusation = judge(person, @answers, @mystery)
    }
  }

  @has_hint = move == :take_hint
  true
}

// The hidden day and its culprit, once the case is closed.
pub fn Inquiry.solution(self) -> Mystery? {
  claim (result is none) == (@accusation is none)
  claim if result is some(mystery) { identical(mystery, @mystery) }

  if @accusation is none { none } else { @mystery }
}

pub fn Inquiry.size(self) -> Int { @mystery.size() }

// This is none in an ordinary case, which has no limit.
pub fn Inquiry.questions_left(self) -> Int? {
  claim match @on_file {
    some(file) => result == file.size() + 3 - @answers.size()
    none => result is none
  }

  file = try @on_file
  cold_questions - (@answers.size() - file.size())
}

// In an ordinary case, a hint costs as much as a question.
pub fn Inquiry.cost(self) -> Int { @answers.size() + @hints }

pub fn Inquiry.has_pinned(self, people: [Person]) -> Bool {
  @pinned.any(ring => ring.size == people.size and people.all(person => ring.has(person)))
}

// Those whom no pinned ring has cleared.
pub fn Inquiry.suspects(self) -> List<Person> {
  claim result.has(@mystery.culprit)

  // The page reads this while the case is open, so not even its order may depend on the hidden day.
  claim result == suspects(@pinned, @size())

  prove every ring in @pinned { ring.has(@mystery.culprit) } by {
    culprit_is_in_every_ring(@mystery, @answers, ring)
  }

  suspects(@pinned, @size())
}
