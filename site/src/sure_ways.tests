import random
import ./cases { CaseId, first_case }
import ./cold_files { recipe_for }
import ./cold_model { is_good_cold_case, model_fillings, model_sure_questions, proofs_by_three }
import ./dealer { deal }
import ./helpers { all_but, cold_cases, first_pairs, good_gaps, unsure_gaps }

fn first_file(gaps: [Pair]) -> Answers { all_but(deal(first_case).truth, gaps) }

// Every sure question, where sure_question gives just one.
fn all_sure(answers: Answers, count: Int, left: Int) -> List<Pair> {
  fillings = fillings_of(answers, count)
  answers.missing(count)
    .filter(pair => [true, false].all(met => stays_sure(pair, met, answers, count, left, fillings)))
}

test "a file whose rings leave Gus and Ivo has 16 fillings for one and 4 for the other" {
  (file, gus, ivo) = (first_file(good_gaps), 2, 4)
  expect find_rings(file, 7).size == 2 and suspects(find_rings(file, 7), 7) == [gus, ivo]
  culprits = fillings_of(file, 7).map(filling => filling.culprit)
  expect culprits.sorted() == List.filled(16, gus) + List.filled(4, ivo)
}

test "that file has one sure first question, whose answer decides the next two" {
  (file, edie_hana) = (first_file(good_gaps), first_pairs("Edie-Hana")[0])
  expect all_sure(file, 7, 3) == [edie_hana] and sure_question(file, 7, 3) == edie_hana
  expect all_sure(file.with_answer(edie_hana, true), 7, 2) == first_pairs("Cleo-Ivo Cleo-Lola")
  expect all_sure(file.with_answer(edie_hana, false), 7, 2) == first_pairs("Edie-Kofi Hana-Lola")

  after = after_sure_way(file, 7, 3, deal(first_case).truth)
  expect after.known.keys()[15..] == first_pairs("Edie-Hana Cleo-Ivo Cleo-Lola")
  expect after.known.values()[15..] == [true, true, false] and only_suspect(after, 7) == 4
}

test "with no sure way in two, and 4 of 20 sets of three that prove it, it's a good cold case" {
  expect sure_question(first_file(good_gaps), 7, each(0, 1, 2)) is none
  proofs = proofs_by_three(deal(first_case), good_gaps)
  expect proofs.size == 20 and proofs.count(is_proof => is_proof) == 4
  expect is_good_cold_case(deal(first_case), good_gaps)
}

test "a file that three questions only happen to prove has no sure way, and isn't a good case" {
  expect only_suspect(first_file(first_pairs("Gus-Hana Gus-Lola Hana-Kofi")), 7) == 4
  expect sure_question(first_file(unsure_gaps), 7, 3) is none
  expect not is_good_cold_case(deal(first_case), unsure_gaps)
}

test "with any few answers missing, the fillings and the sure questions are the model's" (
  id: CaseId,
  seed: u32,
) {
  set_time_limit(5m)
  (truth, count) = (deal(id).truth, id.queue.people)
  var rng = random.new(seed)
  answers = all_but(truth, rng.sample(truth.known.keys(), rng.between(3, 7)))
  (found, expected) = (fillings_of(answers, count), model_fillings(answers, count))
  expect found.size == expected.size and found.any(filling => filling.answers == truth)
  expect found.all(filling => expected.has((filling.answers, filling.culprit)))

  // Once a question would do, a longer way is never taken.
  var quickest = List<Pair>()
  for left in 1..=3 {
    sure = model_sure_questions(answers, count, left)
    expect Set.of(all_sure(answers, count, left)) == Set.of(sure)
    if quickest.is_empty() { quickest = sure }
    expect sure_question(answers, count, left) == quickest.min_by(pair => (pair.low, pair.high))
  }
}

test "in every cold case, the verdict's way asks sure questions, truly answered, until it's proved" {
  set_time_limit(5m)
  id = each(cold_cases)
  (mystery, count) = (deal(id), id.queue.people)
  var answers = all_but(mystery.truth, recipe_for(id)?.gaps else [])
  (on_file, after) = (answers.size(), after_sure_way(answers, count, 3, mystery.truth))
  for spent, pair in after.known.keys()[on_file..] {
    met = after.known[pair]
    expect model_sure_questions(answers, count, 3 - spent).has(pair)
    expect met == mystery.day.met(pair.low, pair.high)
    answers.known[pair] = met
  }

  expect suspects(find_rings(answers, count), count) == [mystery.culprit]
}
