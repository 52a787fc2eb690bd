part of fitting

// Whenever the search reaches a group, some waits fit its people. One of them arrives each minute,
// and each leaves as soon as all whom they met have come.
spec fn can_come_first(group: Group, everyone: Group, answers: Answers, count: Int) -> Bool {
  opaque
  any waits: List<Stay> {
    waits.size == count and begin_the_day(waits, group, everyone, answers)
  }
}

// Those who still expect someone are given the rest of the day, until it's known when they can go.
spec fn begin_the_day(waits: [Stay], group: Group, everyone: Group, answers: Answers) -> Bool {
  now = headcount(group, waits.size)
  are_on_time = every person in 0..waits.size {
    if is_in(group, person) {
      waits[person].from < now
        and if expects(person, group, everyone, answers, waits.size) {
          waits[person].to == day_length
        } else {
          waits[person].to <= now
        }
    }
  }

  are_on_time and every high in 0..waits.size {
    every low in 0..high {
      if is_in(group, low) and is_in(group, high) and answers.get(low, high) is some(met) {
        met == waits[low].overlaps(waits[high])
      }
    }
  }
}

spec fn headcount(group: Group, count: Int) -> Int {
  claim 0 <= result <= max(count, 0)

  if count <= 0 { 0 } else { headcount(group, count - 1) + Int(is_in(group, count - 1)) }
}

// This person met someone who has yet to arrive.
spec fn expects(
  person: Int,
  arrived: Group,
  everyone: Group,
  answers: Answers,
  count: Int,
) -> Bool {
  any other in 0..count {
    is_in(everyone, other) and not is_in(arrived, other) and answers.get(person, other) == true
  }
}

spec fn is_joined_by(group: Group, next: Int, larger: Group, count: Int) -> Bool {
  not is_in(group, next) and every person in 0..count {
    is_in(larger, person) == (is_in(group, person) or person == next)
  }
}

proof fn one_more_head(group: Group, next: Int, larger: Group, count: Int) {
  require 0 <= next and 0 <= count and is_joined_by(group, next, larger, count)
  claim headcount(larger, count) == headcount(group, count) + Int(next < count)

  if count > 0 { one_more_head(group, next, larger, count - 1) }
}

proof fn nobody_can_come_first(everyone: Group, answers: Answers, count: Int) {
  require 0 <= count <= most_people
  claim can_come_first(0, everyone, answers, count)

  members(0, count)
  waits = range_list(0, count).map(_ => Stay { from: 0, to: 1 })
  prove waits.size == count and begin_the_day(waits, 0, everyone, answers)
}

// Someone's wait, once the arrival in minute `now` has made the group `larger`.
spec fn wait_after(wait: Stay, is_new: Bool, has_gone: Bool, stays_on: Bool, now: Int) -> Stay {
  from = if is_new { now } else { wait.from }
  to = if stays_on { day_length } else { now + 1 }
  if not has_gone and 0 <= from < to <= day_length { Stay { from, to } } else { wait }
}

proof fn the_day_goes_on(
  waits: List<Stay>,
  group: Group,
  next: Int,
  larger: Group,
  everyone: Group,
  answers: Answers,
) {
  require 0 <= next < waits.size <= most_people and begin_the_day(waits, group, everyone, answers)
  require is_in(everyone, next) and is_joined_by(group, next, larger, waits.size)
  require every person in 0..waits.size {
    if is_in(group, person) and expects(person, group, everyone, answers, waits.size) {
      answers.get(next, person) != false
    }
  }

  claim can_come_first(larger, everyone, answers, waits.size)

  count = waits.size
  one_more_head(group, next, larger, count)
  later = range_list(0, count).map(
    person => wait_after(
      waits[person],
      person == next,
      person != next and not expects(person, group, everyone, answers, count),
      expects(person, larger, everyone, answers, count),
      headcount(group, count),
    )
  )
  prove later.size == count and begin_the_day(later, larger, everyone, answers)
}

// Whomever the search lets in really can arrive next.
proof fn arrival_is_possible(
  answers: Answers,
  met: [Group],
  apart: [Group],
  everyone: Group,
  arrived: Group,
  expecting: Group,
  next: Int,
) {
  require 0 <= next < met.size <= most_people and apart.size == met.size
  require is_group(everyone, met.size) and 0 <= arrived < everyone and is_group(expecting, met.size)
  require every person in 0..met.size {
    is_group(met[person], met.size)
      and is_group(apart[person], met.size)
      and is_in(expecting, person) == ((met[person] & (everyone & ~arrived)) != 0)
      and every other in 0..met.size {
        is_in(met[person], other) == (answers.get(person, other) == true)
          and is_in(apart[person], other) == (answers.get(person, other) == false)
      }
  }

  require can_come_first(arrived, everyone, answers, met.size)
  require may_arrive(next, everyone & ~arrived, arrived & expecting, apart[next])
  claim can_come_first(arrived | (1 << next), everyone, answers, met.size)

  count = met.size
  to_come = everyone & ~arrived
  waiting = arrived & expecting
  sharing(everyone, arrived, count)
  sharing(arrived, expecting, count)
  adding(arrived, next, count)
  sharing(apart[next], waiting, count)
  prove every person in 0..count {
    if expects(person, arrived, everyone, answers, count) { is_in(expecting, person) }
  } by {
    sharing(met[person], to_come, count)
  }

  prove every waits: List<Stay> {
    if waits.size == count and begin_the_day(waits, arrived, everyone, answers) {
      can_come_first(arrived | (1 << next), everyone, answers, count)
    }
  } by {
    the_day_goes_on(waits, arrived, next, arrived | (1 << next), everyone, answers)
  }
}

proof fn a_whole_day_fits(everyone: Group, answers: Answers, count: Int, left_out: Int?) {
  require every person in 0..count { is_in(everyone, person) == (person != left_out) }
  claim if are_among(answers, count) and can_come_first(everyone, everyone, answers, count) {
    have_a_fit(answers, count, left_out)
  }
}
