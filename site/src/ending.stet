// The screen for a case that has been closed.
import ./chart { Absence, Hours, LaneName, StayBar, percent, span_text }
import ./game { game }
import ./inquiry { Accusation }
import ./replay { Replay }
import ./verdict { Verdict }

pub view Ending(case: game, made: Accusation) {
  var minute = 0

  <main class="board">
    <Replay case={case} minute={edit @minute}/>
    <Verdict case={case} made={made}/>
    <RealDay case={case} minute={@minute}/>
  </main>
}

view RealDay(case: game, minute: Int) {
  <section class="panel" aria-label="The real day">
    <header><h2>"What really happened"</h2></header>
    <div class="chart real">
      <Hours/>
      <div class="lanes">
        for person, character in case.cast key person {
          stays = case.mystery.day.stays_of(person)
          <div class="lane">
            <LaneName character={character}/>
            <div class="track">
              if stays is [first, second] { <Absence one={first} other={second}/> }
              for i, stay in stays key i {
                <StayBar
                  stay={stay}
                  character={character}
                  role="img"
                  aria-label="{character.title}, {span_text(stay)}"
                  data-tip={span_text(stay)}
                ></StayBar>
              }
            </div>
          </div>
        }
        <svg class="overlay" aria-hidden="true">
          <line class="playhead" x1="{percent(minute)}%" x2="{percent(minute)}%" y2="100%"/>
        </svg>
      </div>
    </div>
  </section>
}
