// The three stars that a closed case can earn.
import ./answers { are_truthful }
import ./inquiry { Inquiry }
import ./timeline { Timeline }

// A thrifty proof keeps to par, or in a cold case takes no hints.
pub data Score { is_proved: Bool = false, is_thrifty: Bool = false, sketch_fits: Bool = false }

// Without a proof there are no stars, or guessing at once would earn two.
pub fn score_of(inquiry: Inquiry, sketch: Timeline, par: Int) -> Score {
  claim (result.stars() > 0) == (inquiry.accusation?.verdict == :proved)
  claim result.is_proved == (inquiry.accusation?.verdict == :proved)
  claim result.is_thrifty
    == (result.is_proved
      and if inquiry.on_file is none {
        inquiry.answers.size() + inquiry.hints <= par
      } else {
        inquiry.hints == 0
      })

  claim result.sketch_fits
    == (result.is_proved and every pair, met in inquiry.answers.known {
      pair.high < sketch.size() and sketch.met(pair.low, pair.high) == met
    })

  if inquiry.accusation?.verdict != :proved { return Score {} }
  Score {
    is_proved: true,
    is_thrifty: if inquiry.on_file is none { inquiry.cost() <= par } else { inquiry.hints == 0 },
    sketch_fits: are_truthful(inquiry.answers, sketch),
  }
}

pub fn Score.stars(self) -> Int {
  claim result == Int(@is_proved) + Int(@is_thrifty) + Int(@sketch_fits)

  [@is_proved, @is_thrifty, @sketch_fits].count(is_earned => is_earned)
}
