const morning = Stay { from: 0, to: 60 }

test "one shared minute is a meeting, and touching isn't" {
  day = Timeline { stays: [morning, Stay { from: 59, to: 90 }, Stay { from: 60, to: 90 }] }
  expect day.met(0, 1) and day.met(1, 0)
  expect not day.met(0, 2) and not day.met(2, 0)
}

test "someone who came back met people in both stays, but nobody in between" {
  day = Timeline {
    stays: [morning, morning, Stay { from: 100, to: 200 }, Stay { from: 310, to: 320 }],
    comeback: Comeback { person: 0, stay: Stay { from: 300, to: 400 } },
  }

  expect [1, 2, 3].map(other => day.met(0, other)) == [true, false, true]
  expect [1, 2, 3].map(other => day.met(other, 0)) == [true, false, true]
  expect not day.met(1, 3)
}

expect [0, 65, day_length].map(clock_time) == ["9:00", "10:05", "17:00"]
