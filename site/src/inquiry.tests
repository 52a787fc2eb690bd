import random
import ./accusation { Verdict }
import ./cases { CaseId, first_case }
import ./dealer { deal }
import ./helpers { good_gaps, pairs_among, two_chains }
import ./rings { find_rings }
import ./solver_model { model_clears }

const upper_ring: Ring = [0, 1, 2, 3]
const lower_ring: Ring = [0, 4, 5, 6]

fn after_asking(pairs: [Pair]) -> Inquiry {
  Inquiry.resume(Mystery.of(two_chains) else panic("it's fair"), pairs.map(pair => Move.ask(pair)))
}

fn verdict_on(person: Person, pairs: [Pair]) -> Verdict? {
  var inquiry = after_asking(pairs)
  expect inquiry.play(:accuse(person))
  inquiry.accusation?.verdict
}

test "two rings that share only the culprit prove it, though neither was pinned" {
  pairs = pairs_among(upper_ring) + pairs_among(lower_ring)
  expect verdict_on(0, pairs) == :proved
  expect verdict_on(each(1..7), pairs) == :wrong
}

test "with any one of those answers missing, the right name is only a lucky guess" {
  var pairs = pairs_among(upper_ring) + pairs_among(lower_ring)
  _ = pairs.remove(each(0..12))
  expect verdict_on(0, pairs) == :lucky
}

expect verdict_on(0, []) == :lucky

// More answers only clear more people, so the model is needed just on each side of the change.
test "as questions are asked in any order, it's proved just when the model clears all the others" (
  id: CaseId,
  seed: u32,
) {
  set_time_limit(5m)
  (mystery, count) = (deal(id), id.queue.people)
  others = List.filled_by(count, person => person).filter(person => person != mystery.culprit)
  var rng = random.new(seed), questions = mystery.truth.known.keys(), inquiry = Inquiry(mystery)
  rng.shuffle(edit questions)
  var is_proved = false
  for pair in questions {
    before = inquiry.answers
    expect inquiry.play(:ask(pair))
    if judge(mystery.culprit, inquiry.answers, mystery).verdict != :proved {
      expect not is_proved
    } else if not is_proved {
      expect others.any(other => not model_clears(before, count, other))
      expect others.all(other => model_clears(inquiry.answers, count, other))
      is_proved = true
    }
  }

  expect is_proved
}

// No case that's dealt has a longer ring than this one's.
test "a ring of seven counts as evidence" {
  mystery = deal(CaseId { queue: :door, number: 64 })
  seven = mystery.rings.first_where(ring => ring.size == 7) else panic("it has one")
  var questions = pairs_among(seven)
  for other in seven.filter(person => person != mystery.culprit) {
    questions.append(pairs_among(mystery.rings.first_where(ring => not ring.has(other)) else []))
  }

  moves = questions.map(pair => Move.ask(pair)) + [:accuse(mystery.culprit)]
  made = Inquiry.resume(mystery, moves).accusation else panic("it's closed")
  expect made.verdict == :proved and made.evidence.has(seven)
}

test "a question is asked once, about two different people who are in the case" {
  var inquiry = after_asking([Pair(0, 1), Pair(0, 2)])
  expect inquiry.answers.get(1, 0) == true and inquiry.answers.get(2, 0) == false
  expect not inquiry.play(:ask(each(Pair(1, 0), Pair(3, 3), Pair(0, 7), Pair(-1, 2))))
  expect inquiry.cost() == 2
}

test "a ring can be pinned once its answers are in, and only once" {
  var inquiry = after_asking(pairs_among(upper_ring))
  expect not inquiry.play(:pin(lower_ring))
  expect inquiry.play(:pin(upper_ring))
  expect not inquiry.play(:pin([2, 1, 0, 3]))
  expect inquiry.suspects() == [0, 1, 2, 3]
}

test "a hint is paid for once, until there's something new to hint at" {
  var inquiry = after_asking([])
  expect inquiry.play(:take_hint) and not inquiry.play(:take_hint)
  expect inquiry.play(:ask(Pair(0, 1))) and inquiry.play(:take_hint)
  expect inquiry.cost() == 3
}

test "an accusation closes the case" (move: Move) {
  var inquiry = after_asking([])
  expect not inquiry.play(:accuse(7))
  expect inquiry.play(:accuse(2)) and not inquiry.play(move)
}

test "saved moves that come after the accusation can't turn a guess into a proof" {
  proof_moves = (pairs_among(upper_ring) + pairs_among(lower_ring)).map(pair => Move.ask(pair))
  moves = [Move.accuse(9), :ask(Pair(0, 1)), :accuse(0)] + proof_moves + [:take_hint, :accuse(0)]
  inquiry = Inquiry.resume(Mystery.of(two_chains) else panic("it's fair"), moves)
  expect inquiry.accusation?.verdict == :lucky and inquiry.cost() == 1
}

test "any saved moves can be resumed" (moves: List<Move>) {
  inquiry = Inquiry.resume(Mystery.of(two_chains) else panic("it's fair"), moves)
  expect inquiry.cost() <= moves.size
}

fn cold_after(moves: [Move]) -> Inquiry { Inquiry.resume(deal(first_case), moves, gaps: good_gaps) }

test "a cold case opens with its file collected, nothing pinned and three questions" {
  var inquiry = cold_after([])
  expect inquiry.answers.size() == 15 and inquiry.answers.missing(7) == good_gaps
  expect inquiry.suspects().size == 7 and inquiry.questions_left() == 3
  expect not inquiry.play(:ask(Pair(0, 1))) and inquiry.questions_left() == 3
  for ring in find_rings(inquiry.answers, 7) { expect inquiry.play(:pin(ring)) }
  expect inquiry.suspects() == [2, 4]
}

type Place = Int where 0 <= it < 6

test "of any saved questions, a cold case answers just the first three that were missing" (
  places: List<Place>,
) {
  asked = places.map(place => good_gaps[place])
  var inquiry = cold_after(asked.flat_map(pair => [Move.ask(Pair(0, 1)), :take_hint, :ask(pair)]))
  var answered = Set.of(asked).keys()
  answered.truncate(3)
  expect inquiry.answers.missing(7) == good_gaps.filter(pair => not answered.has(pair))
  expect inquiry.questions_left() == 3 - answered.size
  expect inquiry.play(:accuse(4))
}
