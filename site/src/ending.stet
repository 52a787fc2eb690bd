// The screen for a case that has been closed.
import ./accusation { Accusation }
import ./chart { DayChart }
import ./game { game }
import ./mystery { Mystery }
import ./replay { Replay }
import ./verdict { Verdict }

pub view Ending(case: game, mystery: Mystery, made: Accusation) {
  var minute = 0

  <main class="board">
    <Replay case={case} mystery={mystery} minute={edit @minute}/>
    <Verdict case={case} mystery={mystery} made={made}/>
    <section class="panel" aria-label="The real day">
      <header><h2>"What really happened"</h2></header>
      <DayChart day={mystery.day} cast={case.cast} minute={@minute}/>
    </section>
  </main>
}
