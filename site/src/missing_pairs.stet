// A cold case's missing pairs by name. Pressing one is the same as choosing its two people.
import icons { Icon }
import ./cast { pair_name }
import ./desk { Question, desk }
import ./game { game }

pub view MissingPairs(case: game, work: desk) {
  <div class="missing-pairs" role="group" aria-label="Missing from the file">
    <b aria-hidden="true">"Missing"</b>
    for pair in case.missing key pair {
      <button
        class="small"
        aria-pressed={work.activity is :posed(question) and question.pair() == pair}
        on.click={work.pose(Question.of(pair))}
      >
        {pair_name(pair, case.cast)}
        if case.guesses.get(pair) is some(met) {
          <small class="guess">
            <span class="sr-only">" penciled as "</span>
            <Icon name={icons.pencil}/>
            if met { "met" } else { "never met" }
          </small>
        }
      </button>
    }
  </div>
}
