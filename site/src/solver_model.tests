// A model of the solver that's quick enough for a whole queue.
import ./answers { Answers }

type Whereabouts = expected | waiting | gone

// Lets anyone come or go next, and gives up on a day as soon as two people meet who didn't, or miss
// each other who met.
fn day_can_go_on(
  answers: Answers,
  people: List<Whereabouts>,
  edit tried: Set<List<Whereabouts>>,
) -> Bool {
  if people.all(person => person == :gone) { return true }
  if tried.has(people) { return false }
  tried.add(people)
  for person, whereabouts in people {
    if whereabouts == :gone { continue }
    var is_contradicted = false
    for other, theirs in people {
      met = answers.get(person, other)
      if whereabouts == :expected and theirs == :waiting and met == false { is_contradicted = true }
      if whereabouts == :waiting and theirs == :expected and met == true { is_contradicted = true }
    }

    if is_contradicted { continue }
    var next = people
    next[person] = if whereabouts == :expected { :waiting } else { :gone }
    if day_can_go_on(answers, next, edit tried) { return true }
  }

  false
}

pub fn some_day_fits(answers: Answers, count: Int) -> Bool {
  var tried = Set<List<Whereabouts>>()
  day_can_go_on(answers, List.filled(count, Whereabouts.expected), edit tried)
}

// By this model, no unbroken waits fit the answers that aren't about this person.
pub fn model_clears(answers: Answers, count: Int, person: Int) -> Bool {
  not some_day_fits(
    Answers { known: answers.known.filter((pair, _) => not pair.has(person)) },
    count,
  )
}
