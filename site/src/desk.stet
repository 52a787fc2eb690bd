// What the player is in the middle of. None of it is saved.
import ./answers { Pair }
import ./game { game }
import ./timeline { Person }

pub data Question { asked: Person, about: Person }

pub helper desk(case: game) {
  // The first of the two people in a question.
  pub var picked: Person? = none
  pub var last_question: Question? = none

  pub fn choose(person: Person) {
    match @picked {
      none => @picked = person
      some(asked) if asked == person => @picked = none
      some(asked) => ask(Question { asked, about: person })
    }
  }

  // Asking again is free, and just shows the same answer.
  pub fn ask(question: Question) {
    _ = case.play(:ask(Pair(question.asked, question.about)))
    @last_question = question
    @picked = none
  }

  pub fn put_down() { @picked = none }
}
