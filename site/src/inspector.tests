import ./cases { CaseId, Queue }
import ./dealer { deal }
import ./helpers { answers_from }
import ./inquiry { Inquiry, Move }

fn hinted_move(inquiry: Inquiry) -> Move {
  match hint(inquiry.answers, inquiry.suspects(), inquiry.size()) else panic("no hint") {
    :accuse(person) => :accuse(person)
    :trace(ring) => :pin(ring)
    :ask(pair) => :ask(pair)
  }
}

// Plays a whole case by doing what each hint says.
fn follow_hints(id: CaseId) -> Inquiry {
  var inquiry = Inquiry(deal(id))
  while inquiry.accusation is none { expect inquiry.play(hinted_move(inquiry)) }
  inquiry
}

test "the hints prove every case, and in most ask no more questions than par" {
  set_time_limit(120s)
  queue = each(Queue.bakery, Queue.theater, Queue.door)
  games = List.filled_by(12, i => follow_hints(CaseId { queue, number: i + 1 }))
  expect games.all(game => game.accusation?.verdict == :proved)
  expect games.count(game => game.cost() <= queue.par) > 6
}

test "at each point of a game, a hint costs a question unless all it says is to accuse" (
  id: CaseId,
) {
  set_time_limit(5m)
  var inquiry = Inquiry(deal(id))
  while inquiry.accusation is none {
    (move, before) = (hinted_move(inquiry), inquiry.cost())
    _ = inquiry.play(:take_hint)
    expect inquiry.cost() - before == if move is :accuse(_) { 0 } else { 1 }
    expect inquiry.play(move)
  }
}

test "the hint is the question that would finish a ring, and then that ring" {
  everyone = [0, 1, 2, 3, 4, 5, 6]
  expect hint(answers_from("3+4 4+5 5+6 6+3 3-5"), everyone, 7) == :ask(Pair(4, 6))
  expect hint(answers_from("3+4 4+5 5+6 6+3 3-5 4-6"), everyone, 7) == :trace([3, 4, 5, 6])
}

expect telling_ring(answers_from("3+4 4+5 5+6 6+3 3-5 4-6"), [3, 5], 7) is none
