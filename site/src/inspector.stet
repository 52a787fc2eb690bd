// Suggests what to do next. It's given only what the player knows, so it can't peek at the day.
import ./answers { Answers, Pair }
import ./rings { Ring, count_cleared, find_rings, most_telling, shortest_ring }
import ./sure_ways { begins_sure_way, sure_question }
import ./timeline { Person }
import ./trail { crossings, links }

pub type Hint =
  | accuse(Person)
  | trace(Ring)
  | ask(Pair)
  // A cold case has these three in place of `ask`.
  | sure(Pair)
  | unsure(Pair)
  | out_of_questions

// Longer rings are too unlikely to be worth planning for.
const longest_hunch = 5

// This is none only if there's nothing left to ask, which can't be in a fair case. Only a cold case
// has `questions_left`.
pub fn hint(
  answers: Answers,
  suspects: [Person],
  count: Int,
  questions_left: Int? = none,
) -> Hint? {
  claim if result is some(:sure(pair)) {
    questions_left is some(left) and begins_sure_way(pair, answers, count, left)
  }

  claim if result is some(:unsure(_)) {
    questions_left is some(left)
      and every pair: Pair { not begins_sure_way(pair, answers, count, left) }
  }

  claim if result == :out_of_questions { questions_left == 0 }

  if suspects is [only] { return :accuse(only) }
  if telling_ring(answers, suspects, count) is some(ring) { return :trace(ring) }
  left = questions_left else return :ask(try best_question(answers, suspects, count))
  if left == 0 { return :out_of_questions }
  if sure_question(answers, count, left) is some(pair) { return :sure(pair) }
  :unsure(try best_question(answers, suspects, count))
}

// The ring in the answers that would clear the most suspects, if one would clear any.
pub fn telling_ring(answers: Answers, suspects: [Person], count: Int) -> Ring? {
  most_telling(find_rings(answers, count), suspects)
}

// Every loop that could still be a ring votes for the questions that it's waiting on. Its vote
// shrinks with each answer that it lacks, and grows with the suspects that it would clear.
fn best_question(answers: Answers, suspects: [Person], count: Int) -> Pair? {
  var votes = Map<Pair, F64>()
  for high in 0..count {
    for low in 0..high {
      if answers.get(low, high) is none { votes[Pair { low, high }] = 0.0 }
    }
  }

  var hunches = List<Ring>()
  for start in 0..count { collect_hunches(answers, count, [start], edit hunches) }
  for hunch in hunches {
    cleared = count_cleared(hunch, suspects)
    if cleared == suspects.size { continue }
    missing = (links(hunch) + crossings(hunch)).filter(pair => votes.has(pair))
    for pair in missing {
      votes.get_or_insert(pair, 0.0) += F64(cleared) * 0.3.powi(missing.size)
    }
  }

  votes.keys().max_by(pair => votes.get(pair) else 0.0)
}

// Like the search for rings, but a pair that hasn't been asked may turn out either way.
fn collect_hunches(answers: Answers, count: Int, path: [Person], edit hunches: List<Ring>) {
  (start, last) = (path[0], path[path.size - 1])
  for next in start + 1..count {
    if path.has(next) or answers.get(last, next) == false { continue }
    if path.size > 1 and path[1..path.size - 1].any(other => answers.get(other, next) == true) {
      continue
    }

    longer = path + [next]
    closes = answers.get(start, next)
    if longer.size >= shortest_ring and closes != false and path[1] < next { hunches.push(longer) }
    if longer.size < longest_hunch and (path.size == 1 or closes != true) {
      collect_hunches(answers, count, longer, edit hunches)
    }
  }
}
