// Decides whether any unbroken waits at all could fit some answers. It knows nothing of rings, so
// it also notices a tangle whose ring hasn't been asked about in full.
import ./answers { Answers, are_among, have_a_fit, waits_fit }
import ./timeline { Stay, day_length }

part proofs/arrivals
part proofs/departures

// A set of people, with one bit for each.
type Group = Int

// There's a place in the table below for every group, so far more wouldn't fit in memory.
const most_people = 30

// Lets people arrive one at a time. Someone has to stay until all whom they met have arrived, and
// may as well leave right then. So who is still waiting depends only on who has arrived, and not on
// their order, which makes it enough to visit each group once.
pub fn can_fit(answers: Answers, count: Int, left_out: Int? = none) -> Bool {
  require 0 <= count <= most_people

  // When the player is told that no waits fit, that's so.
  claim if not result {
    every waits: List<Stay> { not fit(waits, answers, count, left_out) }
  }

  // And it says so whenever none do.
  claim if are_among(answers, count) { result == have_a_fit(answers, count, left_out) }

  met = List.filled_by(
    count,
    person => group_where(count, other => answers.get(person, other) == true),
  )
  apart = List.filled_by(
    count,
    person => group_where(count, other => answers.get(person, other) == false),
  )
  everyone = group_where(count, person => person != left_out)

  var can_arrive_first = List.filled(everyone + 1, false)
  can_arrive_first[0] = true
  proof nobody_can_come_first(everyone, answers, count)
  for arrived in 0..everyone {
    invariant can_arrive_first.size == everyone + 1

    // Whatever waits fit, the search is still on their track.
    invariant every waits: List<Stay> {
      if fit(waits, answers, count, left_out) { is_on_track(can_arrive_first, arrived, waits) }
    }

    invariant every group in 0..=everyone {
      if can_arrive_first[group] { can_come_first(group, everyone, answers, count) }
    }

    if not can_arrive_first[arrived] { continue }
    to_come = everyone & ~arrived
    expecting = group_where(count, person => (met[person] & to_come) != 0)
    waiting = arrived & expecting
    spec before = can_arrive_first
    for next in 0..count {
      invariant every group in 0..=everyone {
        if before[group] { can_arrive_first[group] }
      }

      invariant every person in 0..next {
        if may_arrive(person, to_come, waiting, apart[person]) {
          can_arrive_first.get(arrived | (1 << person)) == true
        }
      }

      invariant every group in 0..=everyone {
        if can_arrive_first[group] { can_come_first(group, everyone, answers, count) }
      }

      if (to_come & (1 << next)) != 0 and (apart[next] & waiting) == 0 {
        proof arrival_is_possible(answers, met, apart, everyone, arrived, expecting, next)
        can_arrive_first[arrived | (1 << next)] = true
      }
    }

    prove every waits: List<Stay> {
      if fit(waits, answers, count, left_out) and came_first(arrived, everyone, waits) {
        is_on_track(can_arrive_first, arrived + 1, waits)
      }
    } by {
      someone_comes_next(answers, left_out else -1, waits, met, apart, everyone, arrived, expecting)
    }
  }

  proof a_whole_day_fits(everyone, answers, count, left_out)
  can_arrive_first[everyone]
}

spec fn fit(waits: [Stay], answers: Answers, count: Int, left_out: Int?) -> Bool {
  waits.size == count and waits_fit(waits, answers, left_out else -1)
}

fn group_where(count: Int, is_member: pure fn(Int) -> Bool) -> Group {
  require 0 <= count <= most_people
  claim is_group(result, count)
  claim every person in 0..count { is_in(result, person) == is_member(person) }

  var group = 0
  for person in 0..count {
    invariant is_group(group, count)
    invariant every other in 0..count {
      is_in(group, other) == (other < person and is_member(other))
    }

    if is_member(person) { group = group | (1 << person) }
  }

  group
}
