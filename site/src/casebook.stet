// The dialog that lists the cases, with the stars that each has earned.
import icons { Icon }
import widgets/dialog
import ./cases { CaseId, CaseNumber, Queue }
import ./inquiry { cold_questions }
import ./scenery { Prize }
import ./shelf { file_of }

const cases_in_a_set = 8

pub view Casebook(current: CaseId, on.close) {
  <dialog.Dialog class="casebook" aria-label="Cases" on.close={on.close()}>
    <h2>"Cases"</h2>
    for queue in Queue.all {
      <section aria-label={queue.title}>
        <header>
          <svg viewBox="-22 -20 44 40" aria-hidden="true"><Prize queue={queue}/></svg>
          <h3>{queue.title}</h3>
          <small>"{queue.people} people, par {queue.par}"</small>
        </header>
        <CaseLinks ids={cases_listed(queue, false)} current={current} on.open={on.close()}/>
      </section>
      <section class="cold" aria-label="{queue.title}, cold cases">
        <header>
          <Icon name={icons.snowflake}/>
          <h4>"Cold cases"</h4>
          <small>"{queue.gaps} answers missing, {cold_questions} questions"</small>
        </header>
        <CaseLinks ids={cases_listed(queue, true)} current={current} on.open={on.close()}/>
      </section>
    }
    <footer><button on.click={on.close()}>"Close"</button></footer>
  </dialog.Dialog>
}

// The sets come first, and then any later case that was reached by a link and worked on.
fn cases_listed(queue: Queue, is_cold: Bool) -> List<CaseId> {
  var ids = Set.of(shelf.filed_cases.filter(id => id.queue == queue and id.is_cold == is_cold))
  for number in 1..=count_in_sets(queue, is_cold) { ids.add(CaseId { queue, number, is_cold }) }
  ids.keys().sorted_by(id => id.number)
}

// Closing the last case of a set shows another set.
fn count_in_sets(queue: Queue, is_cold: Bool) -> CaseNumber {
  var last = CaseId { queue, number: cases_in_a_set, is_cold }
  while file_of(last).best_stars is not none {
    last = CaseId.of(queue, last.number + cases_in_a_set, is_cold) else break
  }

  last.number
}

view CaseLinks(ids: List<CaseId>, current: CaseId, on.open) {
  <div class="cases">
    for id in ids key id.number {
      <CaseLink id={id} is_current={id == current} on.open={on.open()}/>
    }
  </div>
}

view CaseLink(id: CaseId, is_current: Bool, on.open) {
  live file = file_of(id)
  live progress = match @file.best_stars {
    some(stars) => stars.with_noun("star", "stars")
    none if @file.moves.is_empty() and @file.sketch is none and @file.guesses.is_empty() => "new"
    none => "begun"
  }

  <a
    href="?case={id.slug()}"
    aria-label="{id.queue.title}, {id.label()}, {@progress}"
    aria-current={if is_current { "page" }}
    on.click={on.open()}
  >
    <b>{id.number}</b>
    <small>
      if @file.best_stars is some(stars) {
        for star in 0..3 { <Icon name={icons.star} class.earned={star < stars}/> }
      } else {
        {@progress}
      }
    </small>
  </a>
}
