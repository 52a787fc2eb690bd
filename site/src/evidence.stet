// Rings, drawn untangled, and whom they leave under suspicion.
import ./cast { Cast, names_of }
import ./game { game }
import ./portrait { Portrait }
import ./rings { Ring }
import ./threads { Thread, seat }
import ./trail { crossings, links }

pub view Evidence(case: game) {
  live suspects = case.inquiry.suspects()

  <section class="panel" aria-label="Evidence">
    <header>
      <h2>"Rings"</h2>
      <p class="suspects" class.single={@suspects.size == 1}>
        if @suspects.size == case.cast.size {
          "Everyone is a suspect"
        } else if @suspects.size == 1 {
          "Only {names_of(@suspects, case.cast)} is in every ring"
        } else {
          "Still suspected: {names_of(@suspects, case.cast)}"
        }
      </p>
    </header>
    if case.inquiry.pinned.is_empty() {
      <div class="no-rings">
        <svg viewBox="0 0 100 100" aria-hidden="true">
          <RingThreads size={4}/>
          for place in 0..4 {
            at = seat(place, 4, card_radius)
            <circle cx={at.x} cy={at.y} r="11"/>
          }
        </svg>
        <p>
          "A "
          <b>"ring"</b>
          " is a loop of four or more people who each met their two neighbors, and nobody across it. They can't all have waited just once, so the culprit is in every ring. Trace rings until they share only one person."
        </p>
      </div>
    } else {
      <RingCards rings={case.inquiry.pinned} cast={case.cast}/>
    }
  </section>
}

const card_radius = 34.0

pub view RingCards(rings: List<Ring>, cast: Cast) {
  <ul class="rings">
    for i, ring in rings key i {
      <li>
        // A longer ring gets a larger card, so that its faces needn't shrink.
        <div class="figure" style.--side="{max(8.5, 1.75 * F64(ring.size))}rem">
          <svg viewBox="0 0 100 100" aria-hidden="true"><RingThreads size={ring.size}/></svg>
          for place, person in ring key place {
            at = seat(place, ring.size, card_radius)
            <span style.left="{at.x}%" style.top="{at.y}%">
              <Portrait character={cast[person]}/>
            </span>
          }
        </div>
        <small>{ring.map(person => "{cast[person].title}").join(", ")}</small>
      </li>
    }
  </ul>
}

view RingThreads(size: Int) {
  places = List.filled_by(size, place => place)

  for pair in crossings(places) key pair {
    <Thread pair={pair} count={size} radius={card_radius} bow={0.0} class="across"/>
  }
  for pair in links(places) key pair {
    <Thread pair={pair} count={size} radius={card_radius} bow={0.0} class="link"/>
  }
}
