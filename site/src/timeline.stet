// Who stood in the queue when. The hidden day and the player's sketch of it are both Timelines.
import json { Json }

// The queue is open from 9:00 to 17:00, and times count the minutes since it opened.
pub const day_length = 480
const opening_hour = 9

pub type Minute = Int where 0 <= it <= day_length

// People are numbered from 0 in each case.
pub type Person = Int

pub fn everyone(count: Int) -> List<Person> { List.filled_by(count, person => person) }

// An unbroken wait. It has the minute `from` but not the minute `to`, so two stays that only touch
// share no minute.
pub data Stay { from: Minute, to: Minute } where from < to
pub Stay is Json

// The second stay of someone who left and came back.
pub data Comeback { person: Person, stay: Stay }
pub Comeback is Json

// Everyone has a stay, and at most one person has another.
pub data Timeline { stays: List<Stay>, comeback: Comeback? = none }
pub Timeline is Json

pub fn Stay.has(self, minute: Int) -> Bool { @from <= minute < @to }

pub fn Stay.length(self) -> Int { @to - @from }

pub fn Stay.overlaps(self, other: Stay) -> Bool { @from < other.to and other.from < @to }

pub fn Timeline.size(self) -> Int { @stays.size }

pub fn Timeline.has(self, person: Person) -> Bool { 0 <= person < @stays.size }

pub fn Timeline.second_stay(self, person: Person) -> Stay? {
  comeback = try @comeback
  if comeback.person == person { comeback.stay } else { none }
}

pub fn Timeline.stays_of(self, person: Person) -> List<Stay> {
  if @second_stay(person) is some(second) { [@stays[person], second] } else { [@stays[person]] }
}

spec fn is_present(day: Timeline, person: Person, minute: Int) -> Bool {
  require day.has(person)

  first = day.stays[person]
  if first.from <= minute < first.to { return true }
  comeback = day.comeback else return false
  comeback.person == person and comeback.stay.from <= minute < comeback.stay.to
}

// Two people met exactly when their stays share a minute.
pub fn Timeline.met(self, a: Person, b: Person) -> Bool {
  require @has(a) and @has(b) and a != b
  claim result
    == any minute in 0..day_length { is_present(self, a, minute) and is_present(self, b, minute) }
  claim result
    == (@stays[a].overlaps(@stays[b])
      or (@second_stay(a) is some(second) and second.overlaps(@stays[b]))
      or (@second_stay(b) is some(second) and second.overlaps(@stays[a])))

  for mine in @stays_of(a) {
    for theirs in @stays_of(b) {
      if mine.overlaps(theirs) {
        // The minute in which the later one arrives is a minute that they share.
        spec arrival = max(mine.from, theirs.from)
        prove is_present(self, a, arrival) and is_present(self, b, arrival)
        return true
      }
    }
  }

  false
}

pub fn clock_time(minute: Int) -> Text {
  "{opening_hour + minute / 60}:{(minute % 60).zero_pad(2)}"
}
