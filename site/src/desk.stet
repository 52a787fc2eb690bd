// What the player is in the middle of. None of it is saved.
import ./answers { Answers, Pair }
import ./game { game }
import ./inspector { Hint, hint, telling_ring }
import ./rings { Ring, is_ring }
import ./shelf
import ./timeline { Person }
import ./trail { review_in_pencil }

pub data Question { asked: Person, about: Person }

pub fn Question.of(pair: Pair) -> Question { Question { asked: pair.low, about: pair.high } }

pub fn Question.pair(self) -> Pair { Pair(@asked, @about) }

pub type Activity =
  | idle
  // The first of the two people in a question has been chosen.
  | asking(Person)
  // Both have been. Its answer is shown, or if a cold case lacks that, the question is offered.
  | posed(Question)
  | tracing(List<Person>)
  // A ring has just been pinned, and cleared these people.
  | pinned(ring: Ring, cleared: List<Person>)
  | hinted(Hint)
  // Hint was pressed, but a save that this tab had missed made it dearer than the page had said.
  | hint_refused

pub helper desk(case: game) {
  var doing = Activity.idle
  var hinted_from = Answers {}

  // Once another tab has spent a question, the one that was hinted may no longer be sure.
  live is_hint_stale = case.id.is_cold and @hinted_from != case.inquiry.answers
  pub live activity: Activity = if @doing is :hinted(_) and @is_hint_stale { :idle } else { @doing }

  pub live picked: Person? = if @activity is :asking(person) { person } else { none }
  pub live is_tracing = @activity is :tracing(_)
  pub live trail: List<Person> = if @activity is :tracing(trail) { trail } else { [] }

  pub live review = review_in_pencil(case.inquiry.answers, case.supposed, @trail)

  // The pair that the words below the web are about.
  live topic: Pair? = match (@activity, @review) {
    (:posed(question), _) => question.pair()
    (:hinted(:sure(pair) | :unsure(pair)), _) => pair
    (_, :unasked(pairs)) => pairs.first()
    (_, :broken(pair) | :shortcut(pair) | :open(pair)) => pair
    else => none
  }

  pub live to_pencil: Pair? = if @topic is some(pair) and case.missing.has(pair) {
    pair
  } else {
    none
  }

  pub live has_ring_to_find =
    telling_ring(case.inquiry.answers, case.inquiry.suspects(), case.cast.size) is not none

  pub fn choose(person: Person) {
    match @activity {
      :tracing(trail) if trail.has(person) => trace(trail.filter(other => other != person))
      :tracing(trail) => trace(trail + [person])
      :asking(asked) if asked == person => put_down()
      :asking(asked) if case.id.is_cold => pose(Question { asked, about: person })
      :asking(asked) => hear(Question { asked, about: person })
      else => @doing = :asking(person)
    }
  }

  // Shows a cold case's answer, or offers the question. This makes no move, even for an answer
  // that's on show, since another tab may have started over and the move would spend a question.
  pub fn pose(question: Question) {
    shelf.catch_up()
    @doing = :posed(question)
  }

  // An Ask button has to rule out a double press before it calls this, as app.stet claims. `choose`
  // goes straight to `hear`, since choosing two people takes two presses anyway.
  pub fn ask(question: Question) { hear(question) }

  // Asking again is free, and just shows the same answer.
  fn hear(question: Question) {
    _ = case.play(:ask(question.pair()))
    if @is_tracing { trace(copy @trail) } else { @doing = :posed(question) }
  }

  // A trail is pinned as soon as it's a new ring.
  pub fn trace(trail: List<Person>) {
    cleared = case.inquiry.suspects().filter(person => not trail.has(person))
    is_new_ring = is_ring(case.inquiry.answers, trail) and case.play(:pin(trail)) == :made
    @doing = if is_new_ring { :pinned(trail, cleared) } else { :tracing(trail) }
  }

  // The move comes before the advice, since it brings in any moves from another tab.
  pub fn take_hint() {
    if case.play(:take_hint) == :out_of_date {
      @doing = :hint_refused
      return
    }

    left = case.inquiry.questions_left()
    advice = hint(
      case.inquiry.answers,
      case.inquiry.suspects(),
      case.cast.size,
      questions_left: left,
    ) else panic("asking everything gives a proof")
    @hinted_from = case.inquiry.answers
    @doing = :hinted(advice)
  }

  pub fn put_down() { @doing = :idle }
}
