// A tab may have missed another's saves. Its moves are made in the newest save all the same, unless
// they rest on something that the page showed and that's no longer so.
import ./answers { Answers }
import ./hint_price { HintPrice, cost_at_most, cost_exactly, price_of_hint }
import ./inquiry { Inquiry, Move }

// What the page showed when the player made a move.
pub data Shown { answers: Answers, hint_price: HintPrice }

// A move is `not_made` if the inquiry doesn't allow it or has no need of it, as with a free hint.
pub type Outcome = made | not_made | out_of_date

// Every move that the player makes comes through here.
pub fn try_move(edit newest: Inquiry, move: Move, shown: Shown) -> Outcome {
  claim if result != :made { identical(newest, old newest) }
  claim if move == :take_hint {
    identical(newest.answers, old newest.answers)
      and newest.hints == old newest.hints + Int(result == :made)
  }

  // A hint never costs what the page didn't say that it would.
  claim cost_at_most(shown.hint_price, old newest, newest)

  // A page that's up to date gets its hint, and names no price that isn't then paid.
  claim if move == :take_hint and shown.hint_price == price_of_hint(old newest) {
    result != :out_of_date
      and if old newest.accusation is none { cost_exactly(shown.hint_price, old newest, newest) }
  }

  // The page is told whenever a hint is refused for its price, so that it gives no advice.
  claim if move == :take_hint {
    (result == :out_of_date) == price_of_hint(old newest).is_dearer_than(shown.hint_price)
  }

  if is_out_of_date(move, shown, newest) { return :out_of_date }
  if newest.play(move) { :made } else { :not_made }
}

fn is_out_of_date(move: Move, shown: Shown, newest: Inquiry) -> Bool {
  match move {
    :take_hint => price_of_hint(newest).is_dearer_than(shown.hint_price)
    // If another tab has started over, the answers that an accusation rests on may be gone.
    :accuse(_) => shown.answers.known.any((pair, _) => not newest.answers.known.has(pair))
    :ask(_) | :pin(_) => false
  }
}
