// Everyone in a circle, with a line for each answer.
import icons { Icon }
import ./answers { Answers, Pair }
import ./cast { Character, names_of }
import ./desk { desk }
import ./game { game }
import ./pencil { Guesses }
import ./portrait { Portrait }
import ./rings { are_neighbors }
import ./threads { Curve, PencilLine, Point, Thread, curve_of, seat, usual_bow, web_radius }
import ./timeline { Person, everyone }
import ./trail { links }

const sample = Curve {
  from: Point { x: 0.0, y: 0.0 },
  pull: Point { x: 3.75, y: 0.0 },
  to: Point { x: 7.5, y: 0.0 },
}

pub view Web(case: game, work: desk) {
  var hovered: Person? = none

  live count = case.cast.size

  // The one whose lines stand out.
  live spotlit = work.picked else work.trail.last() else @hovered
  live latest: Pair? = if work.activity is :posed(last) { last.pair() } else { none }

  // The trail that's being traced, the ring that it has just become, what a hint is about, or the
  // question that's on offer.
  live lit: List<Pair> = match work.activity {
    :tracing(trail) => links(trail)[..max(trail.size - 1, 0)]
    :pinned(ring, _) | :hinted(:trace(ring)) => links(ring)
    :hinted(:ask(pair) | :sure(pair) | :unsure(pair)) => [pair]
    :posed(question) if case.missing.has(question.pair()) => [question.pair()]
    else => []
  }

  fn is_near(pair: Pair) -> Bool {
    (@spotlit is some(person) and pair.has(person)) or @lit.has(pair)
  }

  <div class="web" class.cold={case.id.is_cold} class.has-spotlight={@spotlit is not none}>
    <p class="legend" aria-hidden="true">
      <span class="dashed">"never met"</span><span>"met"</span>
    </p>
    if not case.guesses.is_empty() { <PencilLegend/> }
    <svg viewBox="0 0 100 100" aria-hidden="true">
      for pair in @lit key pair {
        if not case.missing.has(pair) { <Thread pair={pair} count={@count} class="glow"/> }
      }
      for pair, met in case.inquiry.answers.known key pair {
        <Thread
          pair={pair}
          count={@count}
          class={if met { "met" } else { "apart" }}
          class.near={is_near(pair)}
          class.latest={@latest == pair}
        />
      }
      for pair in case.missing key pair {
        <Gap
          pair={pair}
          count={@count}
          guess={case.guesses.get(pair)}
          class.near={is_near(pair)}
          class.lit={@lit.has(pair)}
        />
      }
    </svg>
    for person in 0..@count {
      <Witness
        case={case}
        work={work}
        person={person}
        on.pointerenter={if not event.touch { @hovered = person }}
        on.pointerleave={@hovered = none}
      />
    }
  </div>
}

// On a phone, neighbors' faces would hide most of the thread between them, so that one bows
// further.
view Gap(pair: Pair, count: Int, guess: Bool?, ...g) {
  bow = if are_neighbors(pair.low, pair.high, count) { 0.75 } else { usual_bow }

  <g class="gap" class.penciled={guess is not none} ...>
    <Thread pair={pair} count={count} bow={bow} class="casing"/>
    if guess is some(met) {
      <PencilLine curve={curve_of(pair, count, web_radius, bow)} met={met}/>
    } else {
      <Thread pair={pair} count={count} bow={bow} class="dots"/>
    }
  </g>
}

// Its second line is kept short, since on a phone a Cleared stamp is right beside it.
view PencilLegend() {
  <p class="legend in-pencil" aria-hidden="true">
    for met in [false, true] {
      <i>
        if met { "met" } else { <Icon name={icons.pencil}/> "never met" }
        <svg class="sample" viewBox="-0.5 -1.5 8.5 3"><PencilLine curve={sample} met={met}/></svg>
      </i>
    }
  </p>
}

// Says in words what the lines from this person show.
fn describe(
  person: Person,
  answers: Answers,
  guesses: Guesses,
  cast: [Character],
  is_cleared: Bool,
) -> Text {
  var sentences: List<Text> = if is_cleared { ["Cleared."] } else { [] }
  for (known, met, verb) in [
    (answers.known, true, "Met"),
    (answers.known, false, "Never met"),
    (guesses, true, "In pencil, met"),
    (guesses, false, "In pencil, never met"),
  ] {
    others = everyone(cast.size).filter(other => known.get(Pair(person, other)) == met)
    if not others.is_empty() { sentences.push("{verb} {names_of(others, cast)}.") }
  }

  sentences.join(" ")
}

view Witness(case: game, work: desk, person: Person, ...button) {
  live character = case.cast[person]
  live at = seat(person, case.cast.size, web_radius)
  live is_cleared = not case.inquiry.suspects().has(person)

  <button
    class="plain witness"
    class.upper={@at.y < 30.0}
    style.left="{@at.x}%"
    style.top="{@at.y}%"
    aria-label={@character.title}
    aria-pressed={work.picked == person or work.trail.has(person)}
    class.cleared={@is_cleared}
    aria-description={describe(person, case.inquiry.answers, case.guesses, case.cast, @is_cleared)}
    on.click={work.choose(person)}
    ...
  >
    <Portrait character={@character}/>
    <span class="name">{@character.title}</span>
    if @is_cleared { <span class="stamp">"Cleared"</span> }
    if work.trail.find(person) is some(place) {
      <span class="mark place">{place + 1}</span>
    } else if (work.picked else work.trail.last()) is some(picked) and picked != person {
      match case.supposed.get(picked, person) {
        some(met) if case.guesses.has(Pair(picked, person)) => <span class="mark penciled">
          <Icon name={if met { icons.check } else { icons.x }}/>
        </span>
        some(true) => <span class="mark yes"><Icon name={icons.check}/></span>
        some(false) => <span class="mark no"><Icon name={icons.x}/></span>
        none => <span class="mark unasked">"?"</span>
      }
    }
  </button>
}
