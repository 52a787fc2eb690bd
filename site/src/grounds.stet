// What a proved verdict rests on: rings where the answers hold them, and tangles for everyone else.
import ./accusation { Accusation }
import ./answers { Answers, Pair }
import ./cast { Cast, names_of, pair_name }
import ./evidence { RingCards }
import ./game { game }
import ./portrait { Portrait }
import ./rings { shortlist, suspects }
import ./tangles { Tangle, find_tangles }
import ./threads { Thread, seat }
import ./timeline { Person, everyone }

pub view Grounds(case: game, made: Accusation) {
  live count = case.cast.size
  live rings = shortlist(case.inquiry.pinned + copy made.evidence, @count)
  live in_every_ring = suspects(@rings, @count)
  live tangles = find_tangles(case.inquiry.answers, @count, @in_every_ring)

  if not @rings.is_empty() {
    <p class="reason">
      if @in_every_ring is [only] {
        "Only {case.cast[only].title} is in all of these rings from your answers."
      } else {
        cleared = everyone(@count).filter(person => not @in_every_ring.has(person))
        if @rings.size == 1 {
          "This ring from your answers clears "
        } else {
          "These rings from your answers clear "
        }
        "{names_of(cleared, case.cast)}."
      }
    </p>
    <RingCards rings={@rings} cast={case.cast}/>
  }
  if not @tangles.is_empty() {
    <p class="reason">
      "A "
      <b>"tangle"</b>
      " is a set of your answers that no unbroken waits can fit. The culprit is in it, so it clears everyone outside."
    </p>
    <ul class="tangles">
      for i, tangle in @tangles key i { <TangleCard tangle={tangle} cast={case.cast}/> }
    </ul>
  }
}

const tangle_radius = 36.0

view TangleCard(tangle: Tangle, cast: Cast) {
  live people = seating(tangle.answers, cast.size)

  <li>
    <div class="figure" aria-hidden="true">
      <svg viewBox="0 0 100 100">
        for high in 0..@people.size {
          for low in 0..high {
            met = tangle.answers.get(@people[low], @people[high]) else continue
            <Thread
              pair={Pair { low, high }}
              count={@people.size}
              radius={tangle_radius}
              class={if met { "met" } else { "apart" }}
            />
          }
        }
      </svg>
      for place, person in @people key place {
        at = seat(place, @people.size, tangle_radius)
        <span class="member" class.upper={at.y < 45.0} style.left="{at.x}%" style.top="{at.y}%">
          <Portrait character={cast[person]}/>
          <span class="name">{cast[person].title}</span>
        </span>
      }
    </div>
    <div class="words">
      <p><b>"This tangle clears {names_of(tangle.cleared, cast)}."</b></p>
      <p class="key">"Met: " <Pairs answers={tangle.answers} have_met={true} cast={cast}/></p>
      <p class="key dashed">
        "Never met: " <Pairs answers={tangle.answers} have_met={false} cast={cast}/>
      </p>
    </div>
  </li>
}

view Pairs(answers: Answers, have_met: Bool, cast: Cast) {
  pairs = answers.known.filter((_, met) => met == have_met).keys()

  for i, pair in pairs.sorted_by(pair => (pair.low, pair.high)) key pair {
    <span class="pair">{pair_name(pair, cast)}</span>
    if i < pairs.size - 1 { ", " } else { "." }
  }
}

// Where it can, this seats each person after someone whom they met, so that few solid lines cross.
fn seating(answers: Answers, count: Int) -> List<Person> {
  var standing = everyone(count).filter(person => answers.mentions(person))
  var seated = List<Person>(), next = 0
  while not standing.is_empty() {
    person = standing.remove(next)
    seated.push(person)
    next = standing.find_where(other => answers.get(person, other) == true) else 0
  }

  seated
}
