import ./dealer { deal }
import ./cases { first_case }
import ./helpers { first_pairs, good_gaps }

const mystery = deal(first_case)

fn inquiry_of(file: CaseFile) -> Inquiry { Inquiry.resume(mystery, file.moves, gaps: good_gaps) }

fn after(strokes: [PencilStroke], take file: CaseFile = CaseFile {}) -> CaseFile {
  for stroke in strokes { apply_pencil(edit file, inquiry_of(file), stroke) }
  file
}

fn standing(file: CaseFile) -> List<(Pair, Bool)> {
  guesses_in(file, inquiry_of(file)).map((pair, met) => (pair, met))
}

test "a guess can be changed, which makes it the newest, or rubbed out alone or with the rest" {
  (one, other) = (good_gaps[0], good_gaps[1])
  file = after([:write(one, true), :write(other, true), :write(one, false)])
  expect standing(file) == [(other, true), (one, false)]
  expect standing(after([:rub_out(other)], file: file)) == [(one, false)]
  expect after([:rub_out_all], file: file) == CaseFile {}
}

test "a real answer replaces a guess, and can't be penciled over" {
  (asked, on_file) = (good_gaps[0], first_pairs("Cleo-Edie")[0])
  var file = after([:write(asked, each(true, false))])
  file.moves.push(:ask(asked))
  expect standing(file) == []
  expect after([:write(each(asked, on_file), each(true, false))], file: file) == file
}

test "a saved guess doesn't stand if it's about nobody, or is in an ordinary case" {
  var file = CaseFile {}
  for pair in [Pair(0, 7), Pair(-1, 2), Pair(3, 3), Pair { low: 2, high: 0 }, good_gaps[0]] {
    file.guesses[pair] = true
  }

  expect standing(file) == [(good_gaps[0], true)]
  expect guesses_in(file, Inquiry(mystery)).is_empty()
}
