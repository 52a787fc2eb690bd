import ./answers { all_answers }
import ./helpers { answers_from, random_answers }
import ./rings { find_rings }
import ./timeline { Stay, Timeline }

test "a ring doesn't fit, until one of its members is left out" {
  answers = answers_from("0+1 1+2 2+3 3+0 0-2 1-3")
  expect not can_fit(answers, 5) and not can_fit(answers, 5, left_out: 4)
  expect can_fit(answers, 5, left_out: each(0..4))
}

test "a loop fits while a shortcut is still possible" {
  expect can_fit(answers_from("0+1 1+2 2+3 3+0 0-2"), 4)
  expect can_fit(Answers {}, 4)
}

test "a loop of five doesn't fit if its only possible shortcut would leave a ring of four" {
  answers = answers_from("0+1 1+2 2+3 3+4 4+0 0-2 0-3 1-3 1-4")
  expect find_rings(answers, 5).is_empty() and not can_fit(answers, 5)
}

test "three arms don't fit on a line, though they make no ring" {
  answers = answers_from("0+1 1+2 2+0 0+3 1+4 2+5 3-1 3-2 4-0 4-2 5-0 5-1 3-4 4-5 5-3")
  expect find_rings(answers, 6).is_empty() and not can_fit(answers, 6)
}

test "the answers about any day of unbroken waits fit" (stays: [Stay; 7]) {
  expect can_fit(all_answers(Timeline { stays: stays[..] }), 7)
}

test "answers that hold a ring never fit" (seed: u32) {
  answers = random_answers(6, seed)
  expect find_rings(answers, 6).is_empty() or not can_fit(answers, 6)
}
