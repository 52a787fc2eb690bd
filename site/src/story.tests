import ./cases { CaseId }
import ./dealer { deal }
import ./helpers { two_chains }

test "the line is in order of arrival, and the culprit rejoins at the back" {
  expect line_at(two_chains, 99) == [0, 1, 4]
  expect line_at(two_chains, 100) == [1, 4]
  expect line_at(two_chains, 300) == [6, 3, 0]
}

test "the heist takes up just the time that the culprit is away" {
  mystery = Mystery.of(two_chains) else panic("it's fair")
  expect [99, 100, 150, 200, 299, 300].map(minute => heist_at(mystery, minute))
    == [:not_begun, :sneaking_in, :reaching, :holding, :sneaking_out, :done]
}

test "two people stand together in the replay just if they said that they met" (id: CaseId) {
  mystery = deal(id)
  lines = List.filled_by(day_length, minute => line_at(mystery.day, minute))
  for pair, met in mystery.truth.known {
    expect lines.any(line => line.has(pair.low) and line.has(pair.high)) == met
  }
}
