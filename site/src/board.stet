// The screen for a case that's still open.
import icons { Icon }
import ./desk { desk }
import ./evidence { Evidence }
import ./game { game }
import ./interview { Interview }
import ./keep_room { KeepRoom }
import ./lineup { Lineup }
import ./missing_pairs { MissingPairs }
import ./penciling { Penciling }
import ./presses { accept_press }
import ./sketchpad { Sketchpad }
import ./web { Web }

pub view Board(case: game) {
  live work = desk(case)

  <main class="board" on.keydown.escape={@work.put_down()}>
    <section class="panel" aria-label="Witnesses">
      <header>
        <h2>"Who met whom"</h2>
        <Tally case={case}/>
      </header>
      <Web case={case} work={@work}/>
      <KeepRoom>
        if case.id.is_cold {
          <MissingPairs case={case} work={@work}/>
          <Penciling case={case} work={@work}/>
        }
        <div class="speech" role="status"><Interview case={case} work={@work}/></div>
      </KeepRoom>
      <Tools case={case} work={@work}/>
    </section>
    <div class="side"><Sketchpad case={case}/><Evidence case={case}/></div>
  </main>
}

view Tally(case: game) {
  if case.inquiry.questions_left() is some(left) {
    <p class="tally" tabindex="0" data-tip="Prove it without hints for a star">
      <b>{left}</b> " {if left == 1 { "question" } else { "questions" }} left"
    </p>
  } else {
    <p
      class="tally"
      tabindex="0"
      data-tip="Prove it in {case.queue.par} questions and hints, or fewer, for a star"
    >
      <b>{case.inquiry.cost()}</b> " {case.cost_label}, par {case.queue.par}"
    </p>
  }
}

view Tools(case: game, work: desk) {
  var is_accusing = false
  live has_one_suspect = case.inquiry.suspects().size == 1

  <div class="tools">
    <div class="segmented" role="group" aria-label="What choosing people does">
      <button aria-pressed={not work.is_tracing} on.click={work.put_down()}>
        <Icon name={icons.message_circle}/>"Ask"
      </button>
      <button
        class.beckons={work.has_ring_to_find}
        aria-pressed={work.is_tracing}
        on.click={work.trace([])}
      >
        <Icon name={icons.pentagon}/>"Trace a ring"
      </button>
    </div>
    <button
      class="ghost"
      data-tip={case.hint_price.words}
      on.click={if accept_press(event) { work.take_hint() }}
    >
      <Icon name={icons.lightbulb}/>"Hint"
    </button>
    <button class="accuse" class.primary={@has_one_suspect} on.click={@is_accusing = true}>
      <Icon name={icons.gavel}/>"Accuse"
    </button>
  </div>

  // A finger gets no tooltip, and one hint is enough to lose a cold case's star.
  if case.id.is_cold or work.activity is :hint_refused {
    <p class="hint-price">"{case.hint_price.words}."</p>
  }
  if @is_accusing { <Lineup case={case} on.close={@is_accusing = false}/> }
}
