// The words below the web, which follow what the player is doing.
import ./cast { names_of }
import ./desk { Question, desk }
import ./game { game }
import ./inspector { Hint }
import ./portrait { Portrait }
import ./speech_buttons { AskButton, RingToPin }
import ./tracing { Tracing }

pub view Interview(case: game, work: desk) {
  match work.activity {
    :idle if case.inquiry.questions_left() == 0 => <OutOfQuestions/>
    :idle if case.id.is_cold => <p>
      <b>"Choose two people"</b>
      " to hear what's on file, which is free, or to consider a missing question."
    </p>
    :idle => <p>
      <b>"Choose two people"</b>
      " to ask whether they were ever in the queue together. Everyone answers that truthfully."
    </p>
    :asking(person) => {
      <Portrait character={case.cast[person]}/>
      <p><b>"Ask {case.cast[person].title} about whom?"</b> " Choose a second person."</p>
    }
    :posed(question) if case.missing.has(question.pair()) => {
      <Offer case={case} work={work} question={question}/>
    }
    :posed(question) => <Answer case={case} work={work} question={question}/>
    :hinted(hint) => <HintText case={case} work={work} hint={hint}/>
    :hint_refused => <p>
      <b>"No hint was taken."</b>
      " This tab had missed a change to the case, and a hint costs more than it said."
    </p>
    :tracing(_) => <Tracing case={case} work={work}/>
    :pinned(_, cleared) => <p>
      <b>"That's a ring!"</b>
      " The culprit is in it, "
      if not cleared.is_empty() {
        "which clears {names_of(cleared, case.cast)}."
      } else if case.inquiry.suspects() is [only] {
        "but you already have your proof. Accuse {case.cast[only].title}."
      } else {
        "but it clears nobody new. Look for one that leaves out a suspect."
      }
    </p>
  }
}

view HintText(case: game, work: desk, hint: Hint) {
  match hint {
    :ask(_) => <p><b>"Try this question."</b> " It's the likeliest to lead to a new ring."</p>
    :sure(_) => <p>
      <b>"This is a sure question."</b> " Whatever the answer, a proof stays in reach."
    </p>
    :unsure(_) => <p><b>"No question is sure now."</b> " This one is worth a try."</p>
    :out_of_questions => <OutOfQuestions/>
    :trace(ring) => <RingToPin case={case} work={work} ring={ring}/>
    :accuse(person) => <p><b>"You have your proof."</b> " Accuse {case.cast[person].title}."</p>
  }
  if hint is :ask(pair) | :sure(pair) | :unsure(pair) {
    <AskButton case={case} work={work} question={Question.of(pair)}/>
  }
}

view OutOfQuestions() {
  <p><b>"No questions left."</b> " You can still pin, sketch and accuse."</p>
}

view Offer(case: game, work: desk, question: Question) {
  (asked, about) = (case.cast[question.asked].title, case.cast[question.about].title)

  <p>
    <b>"Did {asked} and {about} meet?"</b>
    if case.inquiry.questions_left() == 0 {
      " That isn't on file, and you have no questions left."
    } else {
      " That isn't on file, so asking spends a question."
    }
  </p>
  <AskButton case={case} work={work} question={question}/>
}

view Answer(case: game, work: desk, question: Question) {
  met = case.inquiry.answers.get(question.asked, question.about) else return
  (asked, about) = (case.cast[question.asked], case.cast[question.about])

  <Portrait character={asked}/>
  <p>
    <q>{reply(question, about.title, met)}</q>
    <small class="finding" class.met={met}>
      "{asked.title} and {about.title} {if met { "met" } else { "never met" }}."
    </small>
    if work.has_ring_to_find { <small class="nudge">"There's a new ring to trace."</small> }
  </p>
}

// The wording depends only on who is speaking of whom, so it gives nothing else away.
fn reply(question: Question, name: Str, met: Bool) -> Text {
  match (met, (question.asked * 3 + question.about) % 5) {
    (true, 0) => "{name}? Yes, we grumbled about the wait together."
    (true, 1) => "Oh yes. {name} trod on my foot."
    (true, 2) => "I did see {name}. We talked about the weather."
    (true, 3) => "Yes, {name} was there, humming the whole time."
    (true, _) => "Certainly. I lent {name} my newspaper."
    (false, 0) => "{name}? No, not while I was there."
    (false, 1) => "No. I'd have remembered {name}."
    (false, 2) => "I never laid eyes on {name}."
    (false, 3) => "Was {name} there? We must have missed each other."
    (false, _) => "No, there was no sign of {name}."
  }
}
