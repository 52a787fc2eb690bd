import ./helpers { answers_from, stay }

expect [-23, -8, -7, 7, 8, 22].map(snapped) == [-30, -15, 0, 0, 15, 15]
expect first_sketch(3).stays == [stay(0, 120), stay(180, 300), stay(360, 480)]

test "a bar follows the drag until it meets the day's end, or its own" {
  bar = stay(60, 180)
  expect [-900, 45, 900].map(by => dragged(bar, :whole, by))
    == [stay(0, 120), stay(105, 225), stay(360, 480)]
  expect [-900, 45, 900].map(by => dragged(bar, :start, by))
    == [stay(0, 180), stay(105, 180), stay(150, 180)]
  expect [-900, 45, 900].map(by => dragged(bar, :end, by))
    == [stay(60, 90), stay(60, 225), stay(60, 480)]
}

test "cutting a second person mends the first" {
  once = cut(first_sketch(3), 0)
  expect once.stays_of(0) == [stay(0, 45), stay(75, 120)]
  twice = cut(once, 1)
  expect twice.stays_of(0) == [stay(0, 120)]
  expect twice.stays_of(1) == [stay(180, 225), stay(255, 300)]
  expect joined(twice) == first_sketch(3)
}

test "any bar can be cut into two that are apart and long enough to hold" (bar: Stay) {
  [first, second] = cut(Timeline { stays: [bar] }, 0).stays_of(0) else panic("it was cut")
  expect first.to < second.from and min(first.length(), second.length()) >= shortest_bar
}

test "a clash is shown across the gap that should close, or in the overlap that shouldn't be" {
  sketch = Timeline { stays: [stay(0, 120), stay(60, 180), stay(300, 400)] }
  expect clashes(sketch, answers_from("0+1 1-2")).is_empty()
  expect clashes(sketch, answers_from("0-1 1-2 0+2")) == [
    Clash { pair: Pair(0, 1), met: false, low_at: 90, high_at: 90 },
    Clash { pair: Pair(0, 2), met: true, low_at: 120, high_at: 300 },
  ]
}

test "a cut bar's clash is shown on the nearer piece" {
  sketch = Timeline {
    stays: [stay(0, 30), stay(200, 260)],
    comeback: Comeback { person: 0, stay: stay(300, 400) },
  }

  expect clashes(sketch, answers_from("0+1")).map(it => (it.low_at, it.high_at)) == [(300, 260)]
}
