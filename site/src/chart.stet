// The parts that the player's sketch and the chart of the real day share.
import ./cast { Cast, Character }
import ./portrait { Portrait }
import ./timeline { Stay, Timeline, clock_time, day_length }

// How far across the chart a minute is, or how wide so many minutes are.
pub fn percent(minutes: Int) -> F64 { 100.0 * F64(minutes) / F64(day_length) }

pub fn span_text(stay: Stay) -> Text { "{clock_time(stay.from)} to {clock_time(stay.to)}" }

pub view Hours() {
  <div class="hours" aria-hidden="true">
    for minute in 0..=day_length by 120 {
      <span style.left="{percent(minute)}%">{clock_time(minute)}</span>
    }
  </div>
}

pub view LaneName(character: Character) {
  <span class="lane-name"><Portrait character={character}/>{character.title}</span>
}

pub view StayBar(stay: Stay, character: Character, children: view(), ...div) {
  <div
    class="bar"
    style.left="{percent(stay.from)}%"
    style.width="{percent(stay.length())}%"
    style.background-color={character.coat}
    ...
  >
    children()
  </div>
}

// The dotted line between the two stays of someone who left.
pub view Absence(one: Stay, other: Stay) {
  (from, to) = (min(one.to, other.to), max(one.from, other.from))

  if from < to {
    <div class="absence" style.left="{percent(from)}%" style.width="{percent(to - from)}%"></div>
  }
}

// A day that can't be changed, with a line at `minute` if there is one.
pub view DayChart(day: Timeline, cast: Cast, minute: Int? = none) {
  <div class="chart fixed">
    <Hours/>
    <div class="lanes">
      for person, character in cast key person {
        <FixedLane stays={day.stays_of(person)} character={character}/>
      }
      if minute is some(now) {
        <svg class="overlay" aria-hidden="true">
          <line class="playhead" x1="{percent(now)}%" x2="{percent(now)}%" y2="100%"/>
        </svg>
      }
    </div>
  </div>
}

view FixedLane(stays: List<Stay>, character: Character) {
  <div class="lane">
    <LaneName character={character}/>
    <div class="track">
      if stays is [first, second] { <Absence one={first} other={second}/> }
      for i, stay in stays key i {
        <StayBar
          stay={stay}
          character={character}
          role="img"
          tabindex="0"
          aria-label="{character.title}, {span_text(stay)}"
          data-tip={span_text(stay)}
        ></StayBar>
      }
    </div>
  </div>
}
