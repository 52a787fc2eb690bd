import ./helpers { answers_from, random_answers }

const loop_of_four = [0, 1, 2, 3]

expect review(answers_from("0+1 1+2 2+3 3+0 0-2 1-3"), loop_of_four) == :ring
expect review(answers_from("0+1 1+2"), loop_of_four[..each(0..4)]) == :too_short
expect review(answers_from("0+1 1-2"), [0, 1, 2]) == :broken(Pair(1, 2))
expect review(answers_from("0+2"), [0, 1, 2]) == :shortcut(Pair(0, 2))
expect review(answers_from("0+3 1+3"), loop_of_four) == :shortcut(Pair(1, 3))
expect review(answers_from("0-3"), loop_of_four) == :open(Pair(0, 3))
expect review(answers_from("0+1 1+2 0+3 1-3"), loop_of_four) == :unasked([Pair(2, 3), Pair(0, 2)])

test "a trail that's waiting for answers becomes a ring if they go its way" (seed: u32) {
  var answers = random_answers(5, seed)
  trail = [3, 0, 4, 1]
  :unasked(pairs) = review(answers, trail) else return
  for pair in pairs { answers.known[pair] = links(trail).has(pair) }
  expect not pairs.is_empty() and is_ring(answers, trail)
}

test "guesses are reviewed like answers, except that a real fault comes first" {
  (real, guessed, expected) = each(
    ("0+1 1+2 3+0 1-3", "2+3 0-2", Review.ring),
    ("0+1 1+2 3+0 1-3", "0-2", Review.unasked([Pair(2, 3)])),
    ("2+3", "0-1", Review.broken(Pair(0, 1))),
    ("2-3", "0-1", Review.broken(Pair(2, 3))),
    ("1+3", "0+2", Review.shortcut(Pair(1, 3))),
    ("0+1", "0-3", Review.open(Pair(0, 3))),
  )
  expect review_in_pencil(answers_from(real), answers_from("{real} {guessed}"), loop_of_four)
    == expected
}
