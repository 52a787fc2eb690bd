// What's happening at each minute of the replay.
import ./cast { Character, names_of }
import ./mystery { Mystery }
import ./timeline { Person, Timeline, day_length }

// Who is in the queue at this minute, from front to back. Someone who comes back joins at the end.
pub fn line_at(day: Timeline, minute: Int) -> List<Person> {
  var arrivals = List<(Int, Person)>()
  for person in 0..day.size() {
    if day.stays_of(person).first_where(stay => stay.has(minute)) is some(stay) {
      arrivals.push((stay.from, person))
    }
  }

  arrivals.sorted().map(arrival => arrival.1)
}

// How far the culprit has got. They're in the shop for the middle half of their absence.
pub type Heist = not_begun | sneaking_in | reaching | holding | sneaking_out | done

pub fn heist_at(mystery: Mystery, minute: Int) -> Heist {
  away = mystery.absence
  if minute < away.from { return :not_begun }
  match 4 * (minute - away.from) / away.length() {
    0 => :sneaking_in
    1 => :reaching
    2 => :holding
    3 => :sneaking_out
    else => :done
  }
}

pub fn caption_at(mystery: Mystery, cast: [Character], prize: Str, minute: Int) -> Text {
  culprit = cast[mystery.culprit].title
  if minute >= day_length { return "A whole day's queue, and {culprit} got {prize}." }
  line = line_at(mystery.day, minute)
  match heist_at(mystery, minute) {
    :not_begun if line.is_empty() => "The street is empty."
    :not_begun => "In the queue: {names_of(line, cast)}."
    :sneaking_in => "{culprit} slips away, round the back."
    :reaching => "Who's that in the window?"
    :holding => "{culprit} takes {prize}!"
    :sneaking_out => "The others wait on, and notice nothing."
    :done if line.has(mystery.culprit) => "{culprit} is back in line, with {prize}."
    :done => "{culprit} strolls off with {prize}."
  }
}
