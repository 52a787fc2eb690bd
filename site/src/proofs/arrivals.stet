part of fitting

spec fn is_group(group: Int, count: Int) -> Bool {
  require 0 <= count <= most_people

  0 <= group < 1 << count
}

spec fn is_in(group: Group, person: Int) -> Bool {
  opaque
  0 <= person < most_people and (group & (1 << person)) != 0
}

// These four say what the operations on bits do to a group's members.
proof fn adding(group: Group, person: Int, count: Int) {
  require 0 <= person < count <= most_people and is_group(group, count)
  claim is_group(group | (1 << person), count)
  claim every other in 0..most_people {
    is_in(group | (1 << person), other) == (is_in(group, other) or other == person)
  }

  claim if not is_in(group, person) { (group | (1 << person)) > group }
}

proof fn sharing(a: Group, b: Group, count: Int) {
  require 0 <= count <= most_people and is_group(a, count) and is_group(b, count)
  claim is_group(a & b, count) and is_group(a & ~b, count)
  claim every person in 0..most_people {
    is_in(a & b, person) == (is_in(a, person) and is_in(b, person))
  }

  claim every person in 0..most_people {
    is_in(a & ~b, person) == (is_in(a, person) and not is_in(b, person))
  }
}

proof fn members(group: Group, count: Int) {
  require 0 <= count <= most_people and is_group(group, count)
  claim every person in 0..most_people {
    if is_in(group, person) { person < count }
  }

  claim (group != 0) == any person in 0..most_people { is_in(group, person) }
}

proof fn within(a: Group, b: Group, count: Int) {
  require 0 <= count <= most_people and is_group(a, count) and is_group(b, count)
  require every person in 0..count {
    if is_in(a, person) { is_in(b, person) }
  }

  claim a <= b

  members(a & ~b, count)
  prove (a & ~b) == 0
}

// In these waits, nobody outside the group arrives before somebody in it.
spec fn came_first(group: Group, everyone: Group, waits: [Stay]) -> Bool {
  every early in 0..waits.size {
    if is_in(group, early) {
      is_in(everyone, early) and every late in 0..waits.size {
        if is_in(everyone, late) and not is_in(group, late) {
          waits[early].from <= waits[late].from
        }
      }
    }
  }
}

// The table marks a group, numbered `lowest` or more, whose people came first in these waits.
spec fn is_on_track(can_arrive_first: [Bool], lowest: Group, waits: [Stay]) -> Bool {
  require lowest >= 0

  everyone = can_arrive_first.size - 1
  any group in lowest..=everyone {
    can_arrive_first[group] and came_first(group, everyone, waits)
  }
}

spec fn may_arrive(person: Int, to_come: Group, waiting: Group, apart: Group) -> Bool {
  is_in(to_come, person) and (apart & waiting) == 0
}

// Of the group's members below `limit`, the one who arrives soonest.
spec fn soonest(group: Group, waits: [Stay], limit: Int) -> Int? {
  require 0 <= limit <= waits.size
  claim match result {
    some(first) => 0 <= first < limit and is_in(group, first) and every other in 0..limit {
      if is_in(group, other) { waits[first].from <= waits[other].from }
    }
    none => every other in 0..limit { not is_in(group, other) }
  }

  if limit == 0 { return none }
  earlier = soonest(group, waits, limit - 1)
  if not is_in(group, limit - 1) { return earlier }
  if earlier is some(first) and waits[first].from <= waits[limit - 1].from {
    first
  } else {
    limit - 1
  }
}

// The search lets in whoever really arrives next. Each person who's waiting met someone who is
// still to come, and so is there when the next one arrives, who therefore can't have missed them.
proof fn someone_comes_next(
  answers: Answers,
  left_out: Int,
  waits: [Stay],
  met: [Group],
  apart: [Group],
  everyone: Group,
  arrived: Group,
  expecting: Group,
) {
  require waits.size <= most_people and met.size == waits.size and apart.size == waits.size
  require waits_fit(waits, answers, left_out) and came_first(arrived, everyone, waits)
  require is_group(everyone, waits.size)
    and 0 <= arrived < everyone
    and is_group(expecting, waits.size)
  require every person in 0..waits.size {
    is_in(everyone, person) == (person != left_out)
      and is_group(met[person], waits.size)
      and is_group(apart[person], waits.size)
      and is_in(expecting, person) == ((met[person] & (everyone & ~arrived)) != 0)
      and every other in 0..waits.size {
        is_in(met[person], other) == (answers.get(person, other) == true)
          and is_in(apart[person], other) == (answers.get(person, other) == false)
      }
  }

  claim any next in 0..waits.size {
    may_arrive(next, everyone & ~arrived, arrived & expecting, apart[next])
      and arrived < (arrived | (1 << next)) <= everyone
      and came_first(arrived | (1 << next), everyone, waits)
  }

  count = waits.size
  to_come = everyone & ~arrived
  waiting = arrived & expecting
  sharing(everyone, arrived, count)
  sharing(arrived, expecting, count)
  if soonest(to_come, waits, count) is some(next) {
    adding(arrived, next, count)
    within(arrived | (1 << next), everyone, count)
    prove every person in 0..count {
      if is_in(waiting, person) { waits[person].overlaps(waits[next]) }
    } by {
      sharing(met[person], to_come, count)
      members(met[person] & to_come, count)
    }

    sharing(apart[next], waiting, count)
    members(apart[next] & waiting, count)
  } else {
    within(everyone, arrived, count)
  }
}
