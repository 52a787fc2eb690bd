import ./helpers { stay, two_chains }

test "two separate chains across the absence make a case" {
  mystery = Mystery.of(two_chains) else panic("it's fair")
  expect mystery.culprit == 0 and mystery.absence == stay(100, 300)
  expect mystery.rings.size == 8
}

test "a day isn't a case if someone else is in every ring too" {
  var day = two_chains
  day.stays[5] = stay(0, 10)
  expect Mystery.of(day) is none
}

test "a day isn't a case unless someone really left" {
  expect Mystery.of(Timeline { ..two_chains, comeback: none }) is none
  expect Mystery.of(Timeline {
    ..two_chains,
    comeback: Comeback { person: 0, stay: stay(100, 400) },
  }) is none

  expect Mystery.of(Timeline {
    ..two_chains,
    comeback: Comeback { person: 7, stay: stay(300, 400) },
  }) is none
}
