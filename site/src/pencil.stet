// The player's guesses at a cold case's missing answers. They're saved beside the moves and never
// reach the inquiry, so they cost nothing and prove nothing.
import ./answers { Answers, Pair, is_missing, is_part_of }
import ./inquiry { Inquiry }
import ./shelf { CaseFile }

// Whether each pair is guessed to have met, with the newest guess last.
pub type Guesses = Map<Pair, Bool>

pub type PencilStroke = write(pair: Pair, met: Bool) | rub_out(Pair) | rub_out_all

fn can_pencil(pair: Pair, inquiry: Inquiry) -> Bool {
  claim result
    == (inquiry.on_file is not none and is_missing(pair, inquiry.answers, inquiry.size()))

  inquiry.on_file is not none
    and 0 <= pair.low < pair.high < inquiry.size()
    and not inquiry.answers.known.has(pair)
}

// The saved guesses that stand. The rest have been replaced by real answers, or were tampered with.
pub fn guesses_in(file: CaseFile, inquiry: Inquiry) -> Guesses {
  claim every pair: Pair {
    result.get(pair) == if can_pencil(pair, inquiry) { file.guesses.get(pair) } else { none }
  }

  file.guesses.filter((pair, _) => can_pencil(pair, inquiry))
}

// `inquiry` is the one that the file's moves give.
pub fn apply_pencil(edit file: CaseFile, inquiry: Inquiry, stroke: PencilStroke) {
  // Questions and hints are counted from the moves, so none is spent.
  claim identical(file, CaseFile { ..old file, guesses: file.guesses })
  claim if inquiry.accusation is not none { identical(file, old file) }
  claim if inquiry.accusation is none {
    every pair: Pair {
      file.guesses.get(pair) == match stroke {
        :write(chosen, met) if chosen == pair and can_pencil(pair, inquiry) => some(met)
        :rub_out(chosen) if chosen == pair => none
        :rub_out_all => none
        else => (old file).guesses.get(pair)
      }
    }
  }

  if inquiry.accusation is not none { return }
  match stroke {
    :write(pair, met) => if can_pencil(pair, inquiry) {
      file.guesses.retain((other, _) => other != pair)
      file.guesses[pair] = met
    }
    :rub_out(pair) => file.guesses.retain((other, _) => other != pair)
    :rub_out_all => file.guesses.clear()
  }
}

// The real answers, and then the guesses as if they were real.
pub fn supposing(answers: Answers, guesses: Guesses) -> Answers {
  require every pair, _ in guesses { not answers.known.has(pair) }
  claim every pair: Pair {
    result.known.get(pair) == (guesses.get(pair) else answers.known.get(pair))
  }

  // No guess hides or changes a real answer.
  claim is_part_of(answers, result)

  var supposed = answers
  for pair, met in guesses { supposed.known[pair] = met }
  supposed
}
