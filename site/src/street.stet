// The street at one minute of the day. The style sheet walks people between their places.
import math
import ./game { game }
import ./mystery { Mystery }
import ./portrait { Head }
import ./scenery { Figure, Lamp, Prize, Shop, Skyline }
import ./story { heist_at, line_at }
import ./timeline { Person, day_length }

const front_of_line = 255

pub view Street(case: game, mystery: Mystery, minute: Int) {
  live heist = heist_at(mystery, minute)
  live line = line_at(mystery.day, minute)

  // A phone shows only the middle 640 units, so everything that matters is between 0 and 640.
  <svg
    id="street"
    class="street"
    viewBox="-300 0 1240 260"
    preserveAspectRatio="xMidYMid slice"
    role="img"
    aria-label="The queue outside {case.queue.title}"
  >
    <Sky minute={minute}/>
    <g class="houses"><Skyline from={-310} houses={17}/></g>
    <rect x="-300" y="222" width="1240" height="38" fill="#d5c6a8"/>
    <Lamp x={-90}/>
    <Lamp x={730}/>
    <Shop queue={case.queue}>
      <g class="thief" class.peeking={@heist is :reaching | :holding}>
        <path d="M-22 45C-22 10 22 10 22 45Z" fill={case.cast[mystery.culprit].coat}/>
        <Head character={case.cast[mystery.culprit]}/>
      </g>
      <g
        class="display"
        class.lifted={@heist is :holding}
        class.gone={@heist is :sneaking_out | :done}
      >
        <Prize queue={case.queue}/>
      </g>
    </Shop>
    for person in 0..case.cast.size {
      <Walker
        case={case}
        mystery={mystery}
        person={person}
        place={@line.find(person)}
        minute={minute}
      />
    }
  </svg>
}

view Sky(minute: Int) {
  progress = F64(minute) / F64(day_length)

  <rect x="-300" width="1240" height="260" fill="#a9d6ea"/>
  <rect x="-300" width="1240" height="260" fill="#f6b07e" opacity={(2.0 * progress - 1.0).powi(4)}/>
  <circle
    cx={-220.0 + 1080.0 * progress}
    cy={75.0 - 50.0 * (math.pi * progress).sin()}
    r="20"
    fill="#fff3c4"
  />
}

// People come from the right. They go home the way they came, but the culprit ducks behind the
// shop.
view Walker(case: game, mystery: Mystery, person: Person, place: Int?, minute: Int) {
  live is_culprit = person == mystery.culprit
  live has_prize = @is_culprit and minute >= mystery.absence.to
  live is_gloating = @is_culprit and minute >= day_length
  live spacing = min(62, 360 / (case.cast.size - 2))
  live x = if @is_gloating {
    front_of_line
  } else if place is some(ahead) {
    front_of_line + ahead * @spacing
  } else if @is_culprit and heist_at(mystery, minute) is :sneaking_in | :reaching {
    -40
  } else {
    700
  }

  <g
    class="walker"
    class.here={place is not none or @is_gloating}
    data-place={place}
    style.translate="{@x}px 232px"
  >
    <Figure character={case.cast[person]}/>
    if @has_prize {
      <g transform="translate(0 -38)"><Prize queue={case.queue}/></g>
    }
    <text y="20">{case.cast[person].title}</text>
  </g>
}
