// Decides whether any unbroken waits at all could fit some answers. It knows nothing of rings, so
// it also notices a tangle whose ring hasn't been asked about in full.
import ./answers { Answers }

// A set of people, with one bit for each.
type Group = Int

// Lets people arrive one at a time. Someone has to stay until all whom they met have arrived, and
// may as well leave right then. So who is still waiting depends only on who has arrived, and not on
// their order, which makes it enough to visit each group once.
pub fn can_fit(answers: Answers, count: Int, left_out: Int? = none) -> Bool {
  met = List.filled_by(
    count,
    person => group_where(count, other => answers.get(person, other) == true),
  )
  apart = List.filled_by(
    count,
    person => group_where(count, other => answers.get(person, other) == false),
  )
  everyone = group_where(count, person => person != left_out)

  var can_arrive_first = List.filled(everyone + 1, false)
  can_arrive_first[0] = true
  for arrived in 0..everyone {
    if not can_arrive_first[arrived] { continue }
    to_come = everyone & ~arrived
    waiting = arrived & group_where(count, person => (met[person] & to_come) != 0)
    for next in 0..count {
      if (to_come & (1 << next)) != 0 and (apart[next] & waiting) == 0 {
        can_arrive_first[arrived | (1 << next)] = true
      }
    }
  }

  can_arrive_first[everyone]
}

fn group_where(count: Int, is_member: fn(Int) -> Bool) -> Group {
  var group = 0
  for person in 0..count {
    if is_member(person) { group = group | (1 << person) }
  }

  group
}
