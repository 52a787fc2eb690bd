// What the player is in the middle of. None of it is saved.
import ./answers { Pair }
import ./game { game }
import ./inspector { Hint, hint, telling_ring }
import ./rings { Ring, is_ring }
import ./timeline { Person }

pub data Question { asked: Person, about: Person }

pub type Activity =
  | idle
  // The first of the two people in a question has been chosen.
  | asking(Person)
  | answered(Question)
  | tracing(List<Person>)
  // A ring has just been pinned, and cleared these people.
  | pinned(ring: Ring, cleared: List<Person>)
  | hinted(Hint)

pub helper desk(case: game) {
  pub var activity = Activity.idle

  pub live picked: Person? = if @activity is :asking(person) { person } else { none }
  pub live is_tracing = @activity is :tracing(_)
  pub live trail: List<Person> = if @activity is :tracing(trail) { trail } else { [] }

  pub live has_ring_to_find =
    telling_ring(case.inquiry.answers, case.inquiry.suspects(), case.cast.size) is not none

  pub fn choose(person: Person) {
    match @activity {
      :tracing(trail) if trail.has(person) => trace(trail.filter(other => other != person))
      :tracing(trail) => trace(trail + [person])
      :asking(asked) if asked == person => put_down()
      :asking(asked) => ask(Question { asked, about: person })
      else => @activity = :asking(person)
    }
  }

  // Asking again is free, and just shows the same answer.
  pub fn ask(question: Question) {
    _ = case.play(:ask(Pair(question.asked, question.about)))
    if @is_tracing { trace(copy @trail) } else { @activity = :answered(question) }
  }

  // A trail is pinned as soon as it's a new ring.
  pub fn trace(trail: List<Person>) {
    cleared = case.inquiry.suspects().filter(person => not trail.has(person))
    is_new_ring = is_ring(case.inquiry.answers, trail) and case.play(:pin(trail))
    @activity = if is_new_ring { :pinned(trail, cleared) } else { :tracing(trail) }
  }

  // The inquiry refuses the move when the hint is free. It's played first, since that brings in any
  // answers from another tab.
  pub fn take_hint() {
    _ = case.play(:take_hint)
    left = case.inquiry.questions_left()
    advice = hint(case.inquiry.answers, case.inquiry.suspects(), case.cast.size, questions_left: left)
      else panic("asking everything gives a proof")
    @activity = :hinted(advice)
  }

  pub fn put_down() { @activity = :idle }
}
