import icons { Icon }
import ./casebook { Casebook }
import ./game { game }

pub view Masthead(case: game) {
  var shows_cases = false

  <header class="masthead">
    <div class="words">
      <h1>"Who Left the Queue"</h1>
      <nav>
        <button on.click={@shows_cases = true}>
          <Icon name={icons.book_open}/>
          "{case.queue.title}, case {case.id.number}"
          <Icon name={icons.chevron_down}/>
        </button>
      </nav>
    </div>
  </header>
  if @shows_cases {
    <Casebook current={case.id} on.close={@shows_cases = false}/>
  }
}
