// The three stars that a closed case can earn.
import ./answers { are_truthful }
import ./inquiry { Inquiry }
import ./timeline { Timeline }

pub data Score { is_proved: Bool = false, made_par: Bool = false, sketch_fits: Bool = false }

// Without a proof there are no stars, or guessing at once would earn two.
pub fn score_of(inquiry: Inquiry, sketch: Timeline, par: Int) -> Score {
  claim (result.stars() > 0) == (inquiry.accusation?.verdict == :proved)
  claim result.is_proved == (inquiry.accusation?.verdict == :proved)
  claim result.made_par == (result.is_proved and inquiry.answers.size() + inquiry.hints <= par)
  claim result.sketch_fits
    == (result.is_proved and every pair, met in inquiry.answers.known {
      pair.high < sketch.size() and sketch.met(pair.low, pair.high) == met
    })

  if inquiry.accusation?.verdict != :proved { return Score {} }
  Score {
    is_proved: true,
    made_par: inquiry.cost() <= par,
    sketch_fits: are_truthful(inquiry.answers, sketch),
  }
}

pub fn Score.stars(self) -> Int {
  claim result == Int(@is_proved) + Int(@made_par) + Int(@sketch_fits)

  [@is_proved, @made_par, @sketch_fits].count(is_earned => is_earned)
}
