// The dialog in which the player makes their one accusation.
import widgets/dialog
import ./cast { names_of }
import ./game { game }
import ./portrait { Portrait }
import ./sketch { clashes }
import ./timeline { Person }

pub view Lineup(case: game, on.close) {
  var accused: Person? = none
  live suspects = case.inquiry.suspects()

  <dialog.Dialog class="lineup" aria-label="Make an accusation" on.close={on.close()}>
    <h2>"Who left the queue?"</h2>
    <div class="people">
      for person, character in case.cast key person {
        <button
          class="plain"
          class.cleared={not @suspects.has(person)}
          aria-label="Suspect {character.title}"
          aria-pressed={@accused == person}
          on.click={@accused = person}
        >
          <Portrait character={character}/>
          <span>{character.title}</span>
        </button>
      }
    </div>
    <p class="caution" role="status">
      if @accused is some(person) {
        <Caution case={case} accused={person}/>
      } else {
        "You get one accusation, and then the day is replayed."
      }
    </p>
    <footer>
      <button on.click={on.close()}>
        if case.inquiry.questions_left() == 0 { "Keep thinking" } else { "Keep asking" }
      </button>
      <button
        class="primary"
        disabled={@accused is none}
        on.click={if @accused is some(person) { _ = case.play(:accuse(person)) }}
      >
        if @accused is some(person) { "Accuse {case.cast[person].title}" } else { "Choose someone" }
      </button>
    </footer>
  </dialog.Dialog>
}

// This goes by the pinned rings alone, so it tells the player nothing that they haven't found.
view Caution(case: game, accused: Person) {
  suspects = case.inquiry.suspects()
  others = suspects.filter(person => person != accused)

  if not suspects.has(accused) {
    "One of your own rings clears {case.cast[accused].title}."
  } else if not others.is_empty() {
    "No pinned ring clears {names_of(others, case.cast)}. Unless your answers rule them out anyway, this is only a guess."
  } else if clashes(case.sketch, case.inquiry.answers).is_empty() {
    "Your rings clear everyone else, and your sketch fits every answer."
  } else if case.sketch.second_stay(accused) is not none {
    "Your rings clear everyone else. For another star, first make your sketch fit every answer."
  } else {
    "Your rings clear everyone else. For another star, first cut {case.cast[accused].title}'s bar and make your sketch fit every answer."
  }

  // The sketch and a trail went by them, so they may seem to say otherwise.
  if not case.guesses.is_empty() { " Pencil marks don't count here." }
}
