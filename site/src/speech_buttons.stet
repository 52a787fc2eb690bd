// The buttons that come with the words below the web, whether for an offer, a hint or a trail.
import ./cast { names_of }
import ./desk { Question, desk }
import ./game { game }
import ./presses { accept_press }
import ./rings { Ring }

pub view AskButton(case: game, work: desk, question: Question) {
  if case.inquiry.questions_left() != 0 {
    <button on.click={if accept_press(event) { work.ask(question) }}>
      "Ask {case.cast[question.asked].title} about {case.cast[question.about].title}"
    </button>
  }
}

pub view RingToPin(case: game, work: desk, ring: Ring) {
  <p><b>"{names_of(ring, case.cast)}"</b> " already make a ring."</p>
  <button on.click={work.trace(ring)}>"Pin this ring"</button>
}
