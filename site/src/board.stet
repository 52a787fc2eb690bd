// The screen for a case that's still open.
import ./desk { desk }
import ./game { game }
import ./interview { Interview }
import ./sketchpad { Sketchpad }
import ./web { Web }

pub view Board(case: game) {
  live work = desk(case)

  <main class="board" on.keydown.escape={@work.put_down()}>
    <section class="panel" aria-label="Witnesses">
      <header>
        <h2>"Who met whom"</h2>
        <p class="tally"><b>{case.inquiry.cost()}</b> " asked"</p>
      </header>
      <Web case={case} work={@work}/>
      <div class="speech" role="status"><Interview case={case} work={@work}/></div>
    </section>
    <div class="side"><Sketchpad case={case}/></div>
  </main>
}
