// The player's own guess at the day: a bar for each stay, to drag until it fits the answers.
import ./answers { Answers, Pair }
import ./timeline { Comeback, Person, Stay, Timeline, day_length }

// Bars move in steps of this many minutes, and stay long enough to get hold of.
pub const step = 15
pub const shortest_bar = 30
const first_length = 120

pub data Bar { person: Person, is_second: Bool = false }

pub type Grip = start | whole | end

// One change to one person's bars.
pub type Stroke = drag(bar: Bar, grip: Grip, minutes: Int) | cut(Person) | mend(Person)

// An answer that the sketch gets wrong, with the minute on each person's bar at which to show it.
pub data Clash { pair: Pair, met: Bool, low_at: Int, high_at: Int }

// A staircase that depends only on the number of people, so it's no clue.
pub fn first_sketch(count: Int) -> Timeline {
  Timeline {
    stays: List.filled_by(count, person => {
      from = snapped(person * (day_length - first_length) / (count - 1))
      Stay { from, to: from + first_length }
    }),
  }
}

// Whether a saved sketch can be used for a case with this many people.
pub fn is_sketch_for(sketch: Timeline, count: Int) -> Bool {
  sketch.size() == count and sketch.has(sketch.comeback?.person else 0)
}

// The nearest whole number of steps.
pub fn snapped(minutes: Int) -> Int { (minutes + step / 2).floor_div(step) * step }

pub fn stay_at(sketch: Timeline, bar: Bar) -> Stay? {
  if bar.is_second { sketch.second_stay(bar.person) } else { sketch.stays.get(bar.person) }
}

// A second bar that has been joined to the first in the meantime stays joined.
fn with_stay(sketch: Timeline, bar: Bar, stay: Stay) -> Timeline {
  var changed = sketch
  if not bar.is_second {
    changed.stays[bar.person] = stay
  } else if sketch.second_stay(bar.person) is not none {
    changed.comeback = Comeback { person: bar.person, stay }
  }

  changed
}

// A bar stops at the ends of the day, and one of its own ends can't pass the other.
fn dragged(stay: Stay, grip: Grip, minutes: Int) -> Stay {
  claim result.length() >= min(stay.length(), shortest_bar)
  claim match grip {
    :start => result.to == stay.to
    :whole => result.length() == stay.length()
    :end => result.from == stay.from
  }

  slack = max(stay.length() - shortest_bar, 0)
  match grip {
    :start => Stay { from: stay.from + minutes.clamp(-stay.from, slack), to: stay.to }
    :end => Stay { from: stay.from, to: stay.to + minutes.clamp(-slack, day_length - stay.to) }
    :whole => {
      shift = minutes.clamp(-stay.from, day_length - stay.to)
      Stay { from: stay.from + shift, to: stay.to + shift }
    }
  }
}

// The sketch after one drag, or one press of a key.
pub fn moved(sketch: Timeline, bar: Bar, grip: Grip, minutes: Int) -> Timeline {
  stay = stay_at(sketch, bar) else return sketch
  with_stay(sketch, bar, dragged(stay, grip, minutes))
}

// Makes the cut bar, if there is one, whole again.
fn joined(sketch: Timeline) -> Timeline {
  back = sketch.comeback else return sketch
  first = sketch.stays[back.person]
  whole = Stay { from: min(first.from, back.stay.from), to: max(first.to, back.stay.to) }
  with_stay(Timeline { stays: sketch.stays }, Bar { person: back.person }, whole)
}

// Cuts this person's bar in two. Only one person left the queue, so any other cut is mended.
pub fn cut(sketch: Timeline, person: Person) -> Timeline {
  var changed = joined(sketch)

  // A short bar is first stretched, to have room for two pieces and a gap.
  length = max(changed.stays[person].length(), 3 * shortest_bar)
  from = min(changed.stays[person].from, day_length - length)
  gap = from + snapped((length - shortest_bar) / 2)
  changed.stays[person] = Stay { from, to: gap }
  changed.comeback = Comeback { person, stay: Stay { from: gap + shortest_bar, to: from + length } }
  changed
}

// The sketch may be newer than the one that the player saw, so a cut or a mend that has already
// been made isn't made again.
pub fn redrawn(sketch: Timeline, stroke: Stroke) -> Timeline {
  spec owner = match stroke {
    :drag(bar, _, _) => bar.person
    :cut(person) | :mend(person) => person
  }

  // Everyone else's bars stay as they are, except that a new cut mends the one before.
  claim result.size() == sketch.size()
  claim every other in 0..sketch.size() {
    if other != owner and not (stroke is :cut(_) and sketch.second_stay(other) is not none) {
      result.stays[other] == sketch.stays[other]
        and result.second_stay(other) == sketch.second_stay(other)
    }
  }

  claim if stroke is :cut(person) { result.second_stay(person) is not none }
  claim if stroke is :mend(person) { result.second_stay(person) is none }

  match stroke {
    :drag(bar, grip, minutes) => moved(sketch, bar, grip, minutes)
    :cut(person) => if sketch.second_stay(person) is none { cut(sketch, person) } else { sketch }
    :mend(person) => if sketch.second_stay(person) is none { sketch } else { joined(sketch) }
  }
}

pub fn clashes(sketch: Timeline, answers: Answers) -> List<Clash> {
  require every pair, _ in answers.known { 0 <= pair.low < pair.high < sketch.size() }
  claim every pair, met in answers.known {
    sketch.met(pair.low, pair.high) == met or result.any(clash => clash.pair == pair)
  }

  claim every clash in result { answers.known.get(clash.pair) == clash.met }
  claim every clash in result { sketch.met(clash.pair.low, clash.pair.high) != clash.met }

  var found = List<Clash>()
  for pair, met in answers.known {
    if sketch.met(pair.low, pair.high) != met {
      (low_at, high_at) = closest_minutes(sketch, pair)
      found.push(Clash { pair, met, low_at, high_at })
    }
  }

  found
}

// The facing ends of two people's nearest bars, or the middle of their overlap if they have one.
fn closest_minutes(sketch: Timeline, pair: Pair) -> (Int, Int) {
  choices = sketch.stays_of(pair.low).flat_map(a => sketch.stays_of(pair.high).map(b => (a, b)))
  (a, b) = choices.min_by(((a, b)) => max(a.from, b.from) - min(a.to, b.to))
    else panic("everyone has a bar")
  if a.to <= b.from { return (a.to, b.from) }
  if b.to <= a.from { return (a.from, b.to) }
  middle = (max(a.from, b.from) + min(a.to, b.to)) / 2
  (middle, middle)
}
