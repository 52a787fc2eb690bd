// What one press of Hint costs. The page shows this price, and the inquiry counts hints by it.
import ./inquiry { Inquiry }
import ./inspector { telling_ring }
import ./rings { Ring, is_ring, suspects }

// A cold case's second star can only be lost once, so the hints after the first aren't paid for,
// though they're still counted for the verdict.
pub table HintPrice | is_paid: Bool | words: Str {
  free              | false         | "This hint is free"
  question          | true          | "A hint counts as a question"
  second_star       | true          | "A hint spends no question, but forfeits the second star"
  star_is_gone      | false         | "The second star is forfeit, so more hints cost nothing"
}

pub fn price_of_hint(inquiry: Inquiry) -> HintPrice {
  is_cold = inquiry.on_file is not none
  if not has_something_to_tell(inquiry) { return :free }
  if is_cold and inquiry.hints != 0 { return :star_is_gone }
  if inquiry.has_hint { return :free }
  if is_cold { :second_star } else { :question }
}

// A hint would say more than "You have your proof" or "No questions left".
fn has_something_to_tell(inquiry: Inquiry) -> Bool {
  claim result != has_nothing_to_hint(inquiry)

  left = inquiry.suspects()
  if left.size == 1 { return false }
  inquiry.questions_left() != 0 or telling_ring(inquiry.answers, left, inquiry.size()) is not none
}

// The pinned rings leave one suspect, or no question is left and no ring would clear a suspect.
pub spec fn has_nothing_to_hint(inquiry: Inquiry) -> Bool {
  left = suspects(inquiry.pinned, inquiry.size())
  left.size == 1
    or (inquiry.questions_left() == 0 and every ring: Ring {
      if is_ring(inquiry.answers, ring) {
        every person in left { ring.has(person) }
      }
    })
}

// A hint is refused if this is true of its price in the newest save.
pub fn HintPrice.is_dearer_than(self, quoted: HintPrice) -> Bool { @is_paid and self != quoted }

// Nothing was lost between the two inquiries but what was quoted.
pub spec fn cost_at_most(quoted: HintPrice, before: Inquiry, after: Inquiry) -> Bool {
  (if lost_a_question(before, after) { quoted == :question })
    and if lost_the_star(before, after) { quoted == :second_star }
}

// Whatever was quoted was lost too.
pub spec fn cost_exactly(quoted: HintPrice, before: Inquiry, after: Inquiry) -> Bool {
  lost_a_question(before, after) == (quoted == :question)
    and lost_the_star(before, after) == (quoted == :second_star)
    and if quoted == :star_is_gone { before.on_file is not none and before.hints != 0 }
}

spec fn lost_a_question(before: Inquiry, after: Inquiry) -> Bool {
  before.on_file is none and after.hints != before.hints
}

spec fn lost_the_star(before: Inquiry, after: Inquiry) -> Bool {
  before.on_file is not none and before.hints == 0 and after.hints != 0
}
