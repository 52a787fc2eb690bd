// Everyone in a circle, with a line for each answer.
import icons { Icon }
import math
import ./answers { Pair }
import ./desk { desk }
import ./game { game }
import ./portrait { Portrait }
import ./timeline { Person }

pub data Point { x: F64, y: F64 }

// Where a seat is in a circle that's centered in a square of side 100. The first is at the top.
pub fn seat(place: Int, count: Int, radius: F64) -> Point {
  angle = math.tau * F64(place) / F64(count)
  Point { x: 50.0 + radius * angle.sin(), y: 50.0 - radius * angle.cos() }
}

const circle_radius = 39.0

pub view Web(case: game, work: desk) {
  <div class="web" class.has-pick={work.picked is not none}>
    <svg viewBox="0 0 100 100" aria-hidden="true">
      for pair, met in case.inquiry.answers.known key pair {
        <Thread
          pair={pair}
          count={case.cast.size}
          class={if met { "met" } else { "apart" }}
          class.near={work.picked is some(person) and pair.has(person)}
          class.latest={work.last_question is some(last) and Pair(last.asked, last.about) == pair}
        />
      }
    </svg>
    for person in 0..case.cast.size { <Witness case={case} work={work} person={person}/> }
  </div>
}

view Thread(pair: Pair, count: Int, ...line) {
  (from, to) = (seat(pair.low, count, circle_radius), seat(pair.high, count, circle_radius))
  <line x1={from.x} y1={from.y} x2={to.x} y2={to.y} data-pair="{pair.low} {pair.high}" .../>
}

view Witness(case: game, work: desk, person: Person) {
  live character = case.cast[person]
  live at = seat(person, case.cast.size, circle_radius)

  <button
    class="plain witness"
    class.upper={@at.y < 30.0}
    style.left="{@at.x}%"
    style.top="{@at.y}%"
    aria-label={@character.title}
    aria-pressed={work.picked == person}
    on.click={work.choose(person)}
  >
    <Portrait character={@character}/>
    <span class="name">{@character.title}</span>
    if work.picked is some(picked) and picked != person {
      match case.inquiry.answers.get(picked, person) {
        some(true) => <span class="mark yes"><Icon name={icons.check}/></span>
        some(false) => <span class="mark no"><Icon name={icons.x}/></span>
        none => <span class="mark unasked">"?"</span>
      }
    }
  </button>
}
