import widgets/tooltips
import ./board { Board }
import ./cases { CaseId, first_case }
import ./game { game }

view Page() { <Case id={first_case}/> }

view Case(id: CaseId) {
  live case = game(id)

  <div class="page light">
    <header class="masthead"><h1>"Who Left the Queue"</h1></header>
    <Board case={@case}/>
    <tooltips.Tooltips/>
  </div>
}
