// The controls that pencil in the question on offer, and rub guesses out.
import icons { Icon }
import ./answers { Pair }
import ./cast { pair_name }
import ./desk { desk }
import ./game { game }
import ./presses { accept_press }

// This goes above the words, whose height changes with a guess. Below them, an Ask button could
// slide under the finger between two presses.
pub view Penciling(case: game, work: desk) {
  <div class="penciling" role="group" aria-label="Pencil">
    <p>
      <Icon name={icons.pencil}/>
      if work.to_pencil is some(pair) {
        "Pencil in {pair_name(pair, case.cast)}"
      } else {
        "Choose a pair to pencil in"
      }
    </p>
    if work.to_pencil is some(pair) { <Choices case={case} pair={pair}/> }
    if not case.guesses.is_empty() {
      <button class="ghost small" on.click={if accept_press(event) { case.pencil(:rub_out_all) }}>
        "Rub out all"
      </button>
    }
  </div>
}

view Choices(case: game, pair: Pair) {
  <div class="choices">
    for met in [true, false] {
      <button
        class="small"
        aria-pressed={case.guesses.get(pair) == met}
        on.click={if accept_press(event) { case.pencil(:write(pair, met)) }}
      >
        if met { "Met" } else { "Never met" }
      </button>
    }
    <button
      class="small"
      disabled={not case.guesses.has(pair)}
      on.click={if accept_press(event) { case.pencil(:rub_out(pair)) }}
    >
      "Rub out"
    </button>
  </div>
}
