part of dealer

// The day's times are in tens of minutes and a sketch's are in quarters of an hour, so the real day
// can't be copied. This wins the sketch's star all the same. The page never calls it.
import ../answers { Answers, are_truthful }
import ../sketch {
  Bar, cut, first_sketch, is_sketch_for, moved, shortest_bar, snapped, stay_at, step,
}

// In every case, the scissors and the drags that the page offers can fit whatever was asked.
pub fn sketch_star_can_be_won(id: CaseId, answers: Answers) -> Bool {
  claim result

  mystery = deal(id)
  if not are_truthful(answers, mystery.day) { return true }
  sketch = winning_sketch(mystery)
  proof same_meetings(mystery.day, sketch)
  is_sketch_for(sketch, id.queue.people) and are_truthful(answers, sketch)
}

fn winning_sketch(mystery: Mystery) -> Timeline {
  proved require 2 <= mystery.size() and has_room(mystery.day)
  claim never panics
  claim is_tidied(mystery.day, result)

  (day, culprit) = (mystery.day, mystery.culprit)
  var sketch = cut(first_sketch(day.size()), culprit)
  for person in 0..day.size() {
    invariant sketch.size() == day.size()
    invariant sketch.comeback is some(back) and back.person == culprit and is_in_steps(back.stay)
    invariant every stay in sketch.stays { is_in_steps(stay) }
    invariant every done in 0..person { sketch.stays[done] == tidied(day, day.stays[done]) }

    proof arrivals_grow(day, day.stays[person], day.stays[person].to)
    sketch = drag_to(sketch, Bar { person }, tidied(day, day.stays[person]))
  }

  second = day.second_stay(culprit) else panic("the culprit came back")
  proof arrivals_grow(day, second, second.to)
  drag_to(sketch, Bar { person: culprit, is_second: true }, tidied(day, second))
}

// Slides a bar to the start of the day, where it has room to be sized, and then into place.
fn drag_to(sketch: Timeline, bar: Bar, target: Stay) -> Timeline {
  proved require stay_at(sketch, bar) is some(stay) and is_in_steps(stay) and is_in_steps(target)
  claim if bar.is_second {
    result.stays == sketch.stays
      and result.comeback == Comeback { person: bar.person, stay: target }
  } else {
    result.stays == sketch.stays.with_item_at(bar.person, target)
      and result.comeback == sketch.comeback
  }

  stay = stay_at(sketch, bar) else panic("the bar is in the sketch")
  slid = moved(sketch, bar, :whole, snapped(-stay.from))
  sized = moved(slid, bar, :end, snapped(target.length() - stay.length()))
  moved(sized, bar, :whole, snapped(target.from))
}

spec fn is_in_steps(stay: Stay) -> Bool {
  stay.from % step == 0 and stay.to % step == 0 and stay.length() >= shortest_bar
}

// Who met whom depends only on the order of events. So each arrival can have one shortest bar's
// worth of the day, and each stay can end at the next arrival.
fn tidied(day: Timeline, stay: Stay) -> Stay {
  proved require has_room(day) and arrivals_before(day, stay.from) < arrivals_before(day, stay.to)

  Stay {
    from: arrivals_before(day, stay.from) * shortest_bar,
    to: arrivals_before(day, stay.to) * shortest_bar,
  }
}

fn has_room(day: Timeline) -> Bool { day.size() < day_length / shortest_bar }

fn arrivals_before(day: Timeline, minute: Int) -> Int {
  claim 0 <= result <= day.size() + 1

  day.stays.count(stay => stay.from < minute)
    + Int(day.comeback is some(back) and back.stay.from < minute)
}

spec fn is_stay_in(stay: Stay, day: Timeline) -> Bool {
  day.stays.has(stay) or day.comeback?.stay == stay
}

proof fn arrivals_grow(day: Timeline, stay: Stay, minute: Int) {
  require is_stay_in(stay, day)
  claim (arrivals_before(day, stay.from) < arrivals_before(day, minute)) == (stay.from < minute)
}

spec fn stands_for(bar: Stay, stay: Stay, day: Timeline) -> Bool {
  bar.from == arrivals_before(day, stay.from) * shortest_bar
    and bar.to == arrivals_before(day, stay.to) * shortest_bar
}

spec fn is_tidied(day: Timeline, sketch: Timeline) -> Bool {
  sketch.size() == day.size()
    and (every person in 0..day.size() { stands_for(sketch.stays[person], day.stays[person], day) })
    and day.comeback is some(real)
    and sketch.comeback is some(drawn)
    and drawn.person == real.person
    and stands_for(drawn.stay, real.stay, day)
}

proof fn same_meetings(day: Timeline, sketch: Timeline) {
  require is_tidied(day, sketch)
  claim every high in 0..day.size() {
    every low in 0..high { sketch.met(low, high) == day.met(low, high) }
  }

  prove every stay: Stay {
    every minute: Int {
      if is_stay_in(stay, day) {
        (arrivals_before(day, stay.from) < arrivals_before(day, minute)) == (stay.from < minute)
      }
    }
  }
}
