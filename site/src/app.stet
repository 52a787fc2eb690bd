import router
import site
import widgets/toasts
import widgets/tooltips
import ./board { Board }
import ./cases { CaseId }
import ./desk { desk }
import ./ending { Ending }
import ./game { game }
import ./masthead { Masthead }
import ./presses { accept_press, note_press }
import ./shelf

const config = site.Config { base: "./" }

// No button asks, pencils, rubs out or takes a hint without first ruling out a double press.
claim before desk.desk.ask(_) { accept_press returned true }
claim before game.game.pencil(_) { accept_press returned true }
claim before desk.desk.take_hint() { accept_press returned true }

view Page() {
  // This is read only once, so that playing in another tab doesn't change this one's case.
  var resumed = shelf.latest
  live slug = router.query("case") else ""
  live id = CaseId.parse(@slug) else @resumed

  task report_damage {
    restart on shelf.damage_notice

    if shelf.damage_notice is some(notice) { toasts.show(notice, kind: :warning, duration: 0s) }
  }

  // Unlike a toast, this goes as soon as the player moves on to another address.
  if @slug != "" and CaseId.parse(@slug) is none {
    <p class="no-such-case" role="alert">
      <b>"There's no such case."</b> " This is {@id.title()} instead."
    </p>
  }
  <Case key={@id.slug()} id={@id}/>
  <toasts.ToastList/>
}

view Case(id: CaseId) {
  live case = game(id)

  <div class="page" role="presentation" on.click={note_press(event)}>
    <Masthead case={@case}/>
    if @case.inquiry.accusation is some(made) and @case.inquiry.solution() is some(mystery) {
      <Ending case={@case} mystery={mystery} made={made}/>
    } else {
      <Board case={@case}/>
    }
  </div>

  // A tooltip keeps the words that it opened with, which mustn't be a price that has since changed.
  <tooltips.Tooltips key={@case.hint_price}/>
}
