// A slow model of what makes a good cold case, written from its definitions. It uses the ring
// search and the solver, which are proved exact, and nothing from sure_ways.stet.
import ./answers { Answers, Pair }
import ./fitting { can_fit }
import ./helpers { all_but, groups, pairs_among }
import ./mystery { Mystery }
import ./rings { find_rings }

fn everyone(count: Int) -> List<Int> { List.filled_by(count, person => person) }

fn gaps_in(answers: Answers, count: Int) -> List<Pair> {
  pairs_among(everyone(count)).filter(pair => not answers.known.has(pair))
}

fn left_by_rings(answers: Answers, count: Int) -> List<Int> {
  rings = find_rings(answers, count)
  everyone(count).filter(person => rings.all(ring => ring.has(person)))
}

// Each filling, with its culprit.
pub fn model_fillings(answers: Answers, count: Int) -> List<(Answers, Int)> {
  gaps = gaps_in(answers, count)
  groups(gaps.size).filter_map(who_met => {
    var whole = answers
    for place, pair in gaps { whole.known[pair] = who_met.has(place) }
    [culprit] = left_by_rings(whole, count) else return none
    if can_fit(whole, count, left_out: culprit) { (whole, culprit) } else { none }
  })
}

fn has_way(answers: Answers, count: Int, left: Int, fillings: [Answers]) -> Bool {
  left_by_rings(answers, count).size == 1
    or gaps_in(answers, count).any(pair => begins_way(pair, answers, count, left, fillings))
}

fn begins_way(pair: Pair, answers: Answers, count: Int, left: Int, fillings: [Answers]) -> Bool {
  left > 0 and Set.of(fillings.map(whole => whole.known[pair])).keys().all(met => {
    var more = answers
    more.known[pair] = met
    has_way(more, count, left - 1, fillings.filter(whole => whole.known[pair] == met))
  })
}

pub fn model_sure_questions(answers: Answers, count: Int, left: Int) -> List<Pair> {
  fillings = model_fillings(answers, count).map(filling => filling.0)
  gaps_in(answers, count).filter(pair => begins_way(pair, answers, count, left, fillings))
}

// For each set of three of the missing questions, whether it would prove the real case.
pub fn proofs_by_three(mystery: Mystery, gaps: [Pair]) -> List<Bool> {
  others = everyone(mystery.size()).filter(person => person != mystery.culprit)
  groups(gaps.size).filter(unasked => unasked.size == gaps.size - 3).map(unasked => {
    answers = all_but(mystery.truth, unasked.map(place => gaps[place]))
    others.all(other => not can_fit(answers, mystery.size(), left_out: other))
  })
}

pub fn is_good_cold_case(mystery: Mystery, gaps: [Pair]) -> Bool {
  (file, count) = (all_but(mystery.truth, gaps), mystery.size())
  proofs = proofs_by_three(mystery, gaps)
  if not proofs.has(true) or proofs.count(is_proof => is_proof) * 5 > proofs.size { return false }

  fillings = model_fillings(file, count)
  wholes = fillings.map(filling => filling.0)
  Set.of(fillings.map(filling => filling.1)).size >= 2
    and not has_way(file, count, 2, wholes)
    and has_way(file, count, 3, wholes)
}
