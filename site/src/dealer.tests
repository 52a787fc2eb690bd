import ./fitting { can_fit }

// can_fit doesn't use rings, so this checks the brief's rule by another road than the proof does.
test "the meetings fit unbroken waits without the culprit, and without nobody else" (id: CaseId) {
  mystery = deal(id)
  count = id.queue.people
  expect mystery.size() == count and mystery.truth.size() == count * (count - 1) / 2
  for person in 0..count {
    expect can_fit(mystery.truth, count, left_out: person) == (person == mystery.culprit)
  }
}

test "anyone can be the culprit" {
  queue = each(Queue.bakery, Queue.theater, Queue.door)
  var culprits = Set<Int>()
  for number in 1..=50 { culprits.add(deal(CaseId { queue, number }).culprit) }
  expect culprits.size == queue.people
}

// Saved games and shared links hold only a case's id, so a change to the dealer would spoil them.
test "a case is always dealt the same way" {
  mystery = deal(CaseId { queue: :bakery, number: 1 })
  expect mystery.culprit == 4 and mystery.absence == Stay { from: 100, to: 320 }
}
