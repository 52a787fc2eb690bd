import ./cases { CaseId, Queue, first_case }
import ./cold_files { recipe_for }
import ./cold_model { model_sure_questions }
import ./dealer { deal }
import ./helpers { answers_from, cold_cases, first_pairs, good_gaps }
import ./inquiry { Inquiry, Move }
import ./score { Score, score_of }
import ./sketch { first_sketch }

fn hint_in(inquiry: Inquiry) -> Hint {
  left = inquiry.questions_left()
  hint(inquiry.answers, inquiry.suspects(), inquiry.size(), questions_left: left)
    else panic("no hint")
}

fn hinted_move(inquiry: Inquiry) -> Move {
  match hint_in(inquiry) {
    :accuse(person) => :accuse(person)
    :trace(ring) => :pin(ring)
    :ask(pair) | :sure(pair) => :ask(pair)
    :unsure(_) | :out_of_questions => panic("following the hints never leaves it to luck")
  }
}

// Plays a whole case by doing what each hint says.
fn follow_hints(id: CaseId) -> Inquiry {
  var inquiry = Inquiry(deal(id))
  while inquiry.accusation is none { expect inquiry.play(hinted_move(inquiry)) }
  inquiry
}

test "the hints prove every case, and in most ask no more questions than par" {
  set_time_limit(120s)
  queue = each(Queue.bakery, Queue.theater, Queue.door)
  games = List.filled_by(12, i => follow_hints(CaseId { queue, number: i + 1 }))
  expect games.all(game => game.accusation?.verdict == :proved)
  expect games.count(game => game.cost() <= queue.par) > 6
}

test "at each point of a game, a hint costs a question unless all it says is to accuse" (
  id: CaseId,
) {
  set_time_limit(5m)
  var inquiry = Inquiry(deal(id))
  while inquiry.accusation is none {
    (move, before) = (hinted_move(inquiry), inquiry.cost())
    _ = inquiry.play(:take_hint)
    expect inquiry.cost() - before == if move is :accuse(_) { 0 } else { 1 }
    expect inquiry.play(move)
  }
}

test "the hint is the question that would finish a ring, and then that ring" {
  everyone = [0, 1, 2, 3, 4, 5, 6]
  expect hint(answers_from("3+4 4+5 5+6 6+3 3-5"), everyone, 7) == :ask(Pair(4, 6))
  expect hint(answers_from("3+4 4+5 5+6 6+3 3-5 4-6"), everyone, 7) == :trace([3, 4, 5, 6])
}

expect telling_ring(answers_from("3+4 4+5 5+6 6+3 3-5 4-6"), [3, 5], 7) is none

fn score_in(inquiry: Inquiry) -> Score { score_of(inquiry, first_sketch(inquiry.size()), 99) }

test "a cold hint offers the sure question, and says when another has been asked in its place" {
  var inquiry = Inquiry(deal(first_case), gaps: good_gaps)
  for ring in find_rings(inquiry.answers, 7) { expect inquiry.play(:pin(ring)) }
  expect inquiry.play(:take_hint) and hint_in(inquiry) == :sure(first_pairs("Edie-Hana")[0])
  expect inquiry.questions_left() == 3

  expect inquiry.play(:ask(first_pairs("Cleo-Gus")[0]))
  expect hint_in(inquiry) is :unsure(pair) and good_gaps[1..].has(pair)
  for pair in first_pairs("Cleo-Ivo Cleo-Lola") { expect inquiry.play(:ask(pair)) }
  expect inquiry.play(:accuse(4)) and score_in(inquiry) == Score { is_proved: true }
}

test "the hints prove every cold case, and the same questions without them earn the second star" {
  set_time_limit(5m)
  id = each(cold_cases)
  var hinted = Inquiry(deal(id), gaps: recipe_for(id)?.gaps)
  var unaided = copy hinted
  while hinted.accusation is none {
    _ = hinted.play(:take_hint)
    move = hinted_move(hinted)

    // "You have your proof" doesn't forfeit the star.
    if move is :accuse(_) { _ = unaided.play(:take_hint) }
    expect hinted.play(move) and unaided.play(move)
  }

  expect score_in(hinted).is_proved and not score_in(hinted).is_thrifty
  expect score_in(unaided).is_thrifty
}

type ColdStep = ask(u8) | pin(u8)
type ColdSteps = List<ColdStep> where it.size <= 8

test "however a cold case is played, its hint is the first that applies, and is free if it should be" (
  place: u8,
  steps: ColdSteps,
) {
  set_time_limit(5m)
  id = cold_cases[Int(place) % 120]
  (count, gaps) = (id.queue.people, recipe_for(id)?.gaps else [])
  var inquiry = Inquiry(deal(id), gaps: gaps)
  for step in steps {
    held = find_rings(inquiry.answers, count)
    _ = match step {
      :ask(at) => inquiry.play(:ask(gaps[Int(at) % gaps.size]))
      :pin(at) => not held.is_empty() and inquiry.play(:pin(held[Int(at) % held.size]))
    }
  }

  // Each turn pins the ring that was hinted, if one was, so as to reach the later hints.
  left = 3 - gaps.count(pair => inquiry.answers.known.has(pair))
  loop {
    (suspects, advice) = (inquiry.suspects(), hint_in(inquiry))
    expect inquiry.play(:take_hint) != (advice is :accuse(_) | :out_of_questions)
    expect inquiry.questions_left() == left
    telling = find_rings(inquiry.answers, count).filter(ring => count_cleared(ring, suspects) > 0)
    if suspects is [only] {
      expect advice == :accuse(only)
    } else if not telling.is_empty() {
      expect advice is :trace(ring) and telling.has(ring) and inquiry.play(:pin(ring))
      continue
    } else if left == 0 {
      expect advice == :out_of_questions
    } else {
      sure = model_sure_questions(inquiry.answers, count, left)
      expect match advice {
        :sure(pair) => sure.has(pair)
        :unsure(pair) => sure.is_empty() and inquiry.answers.missing(count).has(pair)
        else => false
      }
    }

    break
  }
}
