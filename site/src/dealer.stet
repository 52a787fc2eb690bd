// Makes up days until one is a good case. Mystery.of decides what's fair, so a slip here can't deal
// an unfair one.
import random { Rng }
import ./cases { CaseId, Queue }
import ./cold_files { recipe_for }
import ./mystery { Mystery }
import ./rings { Ring, are_same_people, is_ring, shortest_ring, singles_out }
import ./timeline { Comeback, Stay, Timeline, day_length }

part proofs/third_star

// People come and go on the tick, so that each meeting lasts long enough to see in the replay.
const tick = 10
const last_tick = day_length / tick
const shortest_stay = 3
const longest_stay = 20

pub fn deal(id: CaseId) -> Mystery {
  claim result.size() == id.queue.people
  claim can_be_proved_by_fours(result) == (id.queue != :door)

  deal_from(recipe_for(id)?.seed else id.seed(), id.queue)
}

fn deal_from(seed: Int, queue: Queue) -> Mystery {
  var rng = random.new(seed)
  loop {
    mystery = Mystery.of(propose_day(edit rng, queue.people)) else continue
    if is_lively(mystery) and is_hard_enough(mystery, queue) { return mystery }
  }
}

spec fn can_be_proved_by_fours(mystery: Mystery) -> Bool {
  every other in 0..mystery.size() {
    other == mystery.culprit or any ring: Ring {
      ring.size == 4 and is_ring(mystery.truth, ring) and not ring.has(other)
    }
  }
}

// A ring is a chain of people that spans the culprit's absence. To clear everyone there have to be
// two such chains, so two people see the culprit go, two see them return, and some wait in between.
fn propose_day(edit rng: Rng, count: Int) -> Timeline {
  leaves = rng.between(9, 16)
  returns = rng.between(last_tick - 16, last_tick - 9)
  middle = (leaves + returns) / 2
  first_stay = stay_between(rng.between(0, leaves - 4), leaves)
  second_stay = stay_between(returns, rng.between(returns + 4, last_tick))

  var stays = List<Stay>()
  for _ in 0..2 {
    stays.push(stay_between(rng.between(0, leaves - 1), rng.between(leaves + 2, middle + 3)))
    stays.push(
      stay_between(rng.between(middle - 3, returns - 2), rng.between(returns + 1, last_tick))
    )
    stays.push(stay_within(edit rng, leaves + 1, returns - 1))
  }

  while stays.size < count - 1 { stays.push(stay_within(edit rng, 0, last_tick)) }

  rng.shuffle(edit stays)
  culprit = rng.below(count)
  stays.insert(culprit, first_stay)
  Timeline { stays, comeback: Comeback { person: culprit, stay: second_stay } }
}

fn stay_between(from_tick: Int, to_tick: Int) -> Stay {
  Stay { from: from_tick * tick, to: to_tick * tick }
}

fn stay_within(edit rng: Rng, earliest: Int, latest: Int) -> Stay {
  length = rng.between(shortest_stay, min(longest_stay, latest - earliest))
  from = rng.between(earliest, latest - length)
  stay_between(from, from + length)
}

// Everyone met somebody, and nobody missed another by so little that their bars would touch.
fn is_lively(mystery: Mystery) -> Bool {
  var stays = List<Stay>()
  for person in 0..mystery.size() {
    if not mystery.truth.known.any((pair, met) => met and pair.has(person)) { return false }
    stays.append(mystery.day.stays_of(person))
  }

  not stays.any(one => stays.any(other => one.to == other.from))
}

// At the last queue, rings of four aren't enough.
fn is_hard_enough(mystery: Mystery, queue: Queue) -> Bool {
  claim result == (can_be_proved_by_fours(mystery) == (queue != :door))

  short_rings = mystery.rings.filter(ring => ring.size == shortest_ring)
  prove every ring: Ring {
    if ring.size == 4 and is_ring(mystery.truth, ring) {
      any found in short_rings { are_same_people(found, ring) }
    }
  }

  singles_out(short_rings, mystery.size(), mystery.culprit) == (queue != :door)
}
