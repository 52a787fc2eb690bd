import random
import ./cases { CaseId }
import ./dealer { deal }
import ./helpers { answers_from }
import ./solver_model { model_clears, some_day_fits }

// A loop of five whose only possible shortcut would leave a ring of four.
const loop_of_five = "0+1 1+2 2+3 3+4 4+0 0-2 0-3 1-3 1-4"

test "one tangle clears everyone outside it, and leaves out the answers that it can spare" {
  answers = answers_from("{loop_of_five} 4+5 5-6")
  expect find_tangles(answers, 7, [0, 1, 5, 6])
    == [Tangle { answers: answers_from("0+1 1+2 2+3 3+4 4+0 0-2 1-3 1-4"), cleared: [5, 6] }]
}

expect find_tangles(answers_from(loop_of_five), 7, [0, 4]).is_empty()
expect find_tangles(answers_from(loop_of_five), 7, []).is_empty()
expect find_tangles(Answers {}, 7, [0, 1, 2]).is_empty()

test "a tangle is dropped if later ones clear all whom it does" {
  groups: List<List<Person>> = [[0, 1], [0, 2], [1, 3]]
  tangles = groups.map(cleared => Tangle { answers: Answers {}, cleared })
  expect only_the_needed(tangles) == tangles[1..]
}

test "by the model, the tangles in a partly asked case are real, and clear all who can be" (
  id: CaseId,
  seed: u32,
) {
  set_time_limit(5m)
  count = id.queue.people
  var rng = random.new(seed)
  answers = Answers { known: deal(id).truth.known.filter((_, _) => rng.chance(0.85)) }
  people = List.filled_by(count, person => person).filter(_ => rng.chance(0.8))
  tangles = find_tangles(answers, count, people)
  for tangle in tangles {
    known = tangle.answers.known
    expect not some_day_fits(tangle.answers, count)
    for pair, met in known {
      expect answers.known.get(pair) == met
      expect some_day_fits(Answers { known: known.filter((other, _) => other != pair) }, count)
    }

    expect tangle.cleared == people.filter(person => known.all((pair, _) => not pair.has(person)))
    expect tangle.cleared.any(person => tangles.count(other => other.cleared.has(person)) == 1)
  }

  for person in people {
    expect tangles.any(tangle => tangle.cleared.has(person))
      or not model_clears(answers, count, person)
  }
}
