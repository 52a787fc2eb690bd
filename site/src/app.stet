import widgets/tooltips
import ./board { Board }
import ./cases { CaseId, first_case }
import ./ending { Ending }
import ./game { game }

view Page() { <Case id={first_case}/> }

view Case(id: CaseId) {
  live case = game(id)

  <div class="page light">
    <header class="masthead"><h1>"Who Left the Queue"</h1></header>
    if @case.inquiry.accusation is some(made) {
      <Ending case={@case} made={made}/>
    } else {
      <Board case={@case}/>
    }
    <tooltips.Tooltips/>
  </div>
}
