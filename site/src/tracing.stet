// The words below the web while the player is tracing a ring.
import ./answers { Pair }
import ./cast { listed, names_of, pair_name }
import ./desk { Question, desk }
import ./game { game }
import ./speech_buttons { AskButton, RingToPin }

pub view Tracing(case: game, work: desk) {
  // The guesses that the loop rests on.
  live penciled = case.guesses.keys()
    .filter(pair => work.trail.has(pair.low) and work.trail.has(pair.high))
    .map(pair => pair_name(pair, case.cast))

  fn both(pair: Pair) -> Text {
    names = names_of([pair.low, pair.high], case.cast)
    if case.guesses.has(pair) { "In pencil, {names}" } else { names }
  }

  match work.review {
    :too_short => <p>
      <b>"Choose four or more people, in order round a loop."</b>
      " Each must have met their two neighbors in it, and none of the others."
    </p>
    :ring if not @penciled.is_empty() => <p>
      cleared = case.inquiry.suspects().filter(person => not work.trail.has(person))
      <b>"That's a ring in pencil."</b>
      " It would clear {if cleared.is_empty() { "nobody new" } else { names_of(cleared, case.cast) }},"
      " but can't be pinned while it rests on your {if @penciled.size == 1 { "guess" } else { "guesses" }} at {listed(@penciled)}."
    </p>
    :ring if case.inquiry.has_pinned(work.trail) => <p>
      <b>"You've already pinned this ring."</b> " Choose someone again to drop them."
    </p>
    // The last answer came from another tab.
    :ring => <RingToPin case={case} work={work} ring={work.trail}/>
    :broken(pair) => <p>
      <b>"{both(pair)} never met,"</b>
      " so they can't be neighbors. Choose someone again to drop them."
    </p>
    :shortcut(pair) => <p>
      <b>"{both(pair)} met,"</b>
      " which cuts across the loop. Choose someone again to drop them."
    </p>
    :open(pair) => <p>
      <b>"{both(pair)} never met,"</b>
      " so the loop isn't closed. "
      if work.trail.size < case.cast.size {
        "Add another person."
      } else {
        "Choose someone again to drop them."
      }
    </p>
    :unasked(pairs) => {
      <p>
        <b>"This could be a ring."</b>
        " It needs {pairs.size.with_noun("more answer", "more answers")}."
        if not @penciled.is_empty() { " It rests on {listed(@penciled)} in pencil." }
        if case.inquiry.questions_left() is some(left) {
          " You have {if left == 0 { "no questions" } else { left.with_noun("question", "questions") }} left."
        }
      </p>
      if pairs.first() is some(pair) {
        <AskButton case={case} work={work} question={Question.of(pair)}/>
      }
    }
  }
}
