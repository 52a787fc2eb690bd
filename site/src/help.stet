// The rules, with a small ring to show why it gives someone away.
import widgets/dialog
import ./cast { Cast }
import ./chart { DayChart }
import ./evidence { RingCards }
import ./timeline { Comeback, Stay, Timeline }

const four: Cast = [:ada, :bruno, :cleo, :dev]

const others = [
  Stay { from: 60, to: 200 },
  Stay { from: 170, to: 310 },
  Stay { from: 280, to: 420 },
]

const one_wait = Timeline { stays: [Stay { from: 0, to: 480 }] + others }

const two_waits = Timeline {
  stays: [Stay { from: 0, to: 110 }] + others,
  comeback: Comeback { person: 0, stay: Stay { from: 370, to: 480 } },
}

pub view Help(on.close) {
  <dialog.Dialog class="help" aria-label="How to play" on.close={on.close()}>
    <h2 tabindex="-1" autofocus>"How to play"</h2>
    <ol>
      <li>
        <b>"Ask."</b>
        " Choose two people to learn whether they were ever in the queue together. A solid line means that they met, and a dashed one that they never did. A good next question is whether two people who met the same person also met each other."
      </li>
      <li>
        <b>"Sketch."</b>
        " Drag the bars until they overlap just for those who met. Red lines show the answers that don't fit. The arrow keys move a bar too, and stretch it with Shift."
      </li>
      <li>
        <b>"Trace rings."</b>
        " Some answers can't be sketched with unbroken bars."
        <Example/>
        "Any of the four might be the one who left, but it's one of them. So a ring clears everyone outside it."
      </li>
      <li>
        <b>"Accuse"</b>
        " the one person whom your answers don't clear. They clear someone when no unbroken waits fit even with that person left out, whether or not a whole ring shows it. You earn a star if they clear everyone else, a second if you kept to par, and a third if your sketch fits every answer once the culprit's bar is cut."
      </li>
    </ol>
    <h3>"Cold cases"</h3>
    <p>
      "A cold case opens with true answers on file for all but a few pairs, and you get "
      <b>"three questions"</b>
      ". Choosing a missing pair only offers the question, and another press spends it. What's on file is free to hear."
    </p>
    <p>
      "You never need luck. Work out whom the file's rings leave, and which missing answers could finish a ring without them. A "
      <b>"sure question"</b>
      " keeps a proof in reach whatever its answer, and every cold case starts with one. There's no par, and the second star is for a proof without hints. You'll find cold cases in the list of cases."
    </p>
    <p>
      "When a missing question is offered, you can also "
      <b>"pencil in"</b>
      " a guess, and change it or rub it out. That's free, even with no questions left. The web draws waves for met and crosses for never met, and your sketch and trails go by them. A guess proves nothing, so pinned rings, hints and stars go by real answers alone."
    </p>
    <footer><button class="primary" on.click={on.close()}>"Got it"</button></footer>
  </dialog.Dialog>
}

view Example() {
  var has_left = false

  <div class="example">
    <RingCards rings={[[0, 1, 2, 3]]} cast={four}/>
    <DayChart day={if @has_left { two_waits } else { one_wait }} cast={four}/>
    <p role="status">
      if @has_left {
        "Now it fits. Ada met Bruno and Dev, and was away while Cleo was there."
      } else {
        "Ada never met Cleo, but a bar can't reach from Bruno to Dev without passing Cleo."
      }
    </p>
    <button on.click={@has_left = not @has_left}>
      if @has_left { "Mend Ada's bar" } else { "Cut Ada's bar" }
    </button>
  </div>
}

expect [one_wait, two_waits].map(day => [1, 2, 3].map(other => day.met(0, other)))
  == [[true, true, true], [true, false, true]]
