// Everyone in a circle, with a line for each answer.
import icons { Icon }
import math
import ./answers { Pair }
import ./desk { desk }
import ./game { game }
import ./portrait { Portrait }
import ./timeline { Person }
import ./trail { links }

pub data Point { x: F64, y: F64 }

// Where a seat is in a circle that's centered in a square of side 100. The first is at the top.
pub fn seat(place: Int, count: Int, radius: F64) -> Point {
  angle = math.tau * F64(place) / F64(count)
  Point { x: 50.0 + radius * angle.sin(), y: 50.0 - radius * angle.cos() }
}

const circle_radius = 39.0

pub view Web(case: game, work: desk) {
  live count = case.cast.size
  live latest: Pair? = if work.activity is :answered(last) {
    Pair(last.asked, last.about)
  } else {
    none
  }

  // The trail that's being traced, the ring that it has just become, or what a hint is about.
  live lit: List<Pair> = match work.activity {
    :tracing(trail) => links(trail)[..max(trail.size - 1, 0)]
    :pinned(ring, _) | :hinted(:trace(ring)) => links(ring)
    :hinted(:ask(pair)) => [pair]
    else => []
  }

  <div class="web" class.has-pick={work.picked is not none}>
    <svg viewBox="0 0 100 100" aria-hidden="true">
      for pair in @lit key pair { <Thread pair={pair} count={@count} class="glow"/> }
      for pair, met in case.inquiry.answers.known key pair {
        <Thread
          pair={pair}
          count={@count}
          class={if met { "met" } else { "apart" }}
          class.near={work.picked is some(person) and pair.has(person)}
          class.latest={@latest == pair}
        />
      }
    </svg>
    for person in 0..@count { <Witness case={case} work={work} person={person}/> }
  </div>
}

pub view Thread(pair: Pair, count: Int, radius: F64 = circle_radius, ...line) {
  (from, to) = (seat(pair.low, count, radius), seat(pair.high, count, radius))
  <line x1={from.x} y1={from.y} x2={to.x} y2={to.y} data-pair="{pair.low} {pair.high}" .../>
}

view Witness(case: game, work: desk, person: Person) {
  live character = case.cast[person]
  live at = seat(person, case.cast.size, circle_radius)
  live is_cleared = not case.inquiry.suspects().has(person)

  <button
    class="plain witness"
    class.upper={@at.y < 30.0}
    style.left="{@at.x}%"
    style.top="{@at.y}%"
    aria-label={@character.title}
    aria-pressed={work.picked == person or work.trail.has(person)}
    class.cleared={@is_cleared}
    on.click={work.choose(person)}
  >
    <Portrait character={@character}/>
    <span class="name">{@character.title}</span>
    if @is_cleared { <span class="stamp">"Cleared"</span> }
    if work.trail.find(person) is some(place) {
      <span class="mark place">{place + 1}</span>
    } else if (work.picked else work.trail.last()) is some(picked) and picked != person {
      match case.inquiry.answers.get(picked, person) {
        some(true) => <span class="mark yes"><Icon name={icons.check}/></span>
        some(false) => <span class="mark no"><Icon name={icons.x}/></span>
        none => <span class="mark unasked">"?"</span>
      }
    }
  </button>
}
