// Measures the seconds from 100 to 200, given pairs of a time and a brightness.
fn measure(pairs: [(Instant, Millilux)], max_age: MaxAge = 30) -> (Int, MilliluxSeconds) {
  timeline = Timeline.new(pairs.map(((at, brightness)) => Reading { at, brightness }))
  coverage = timeline.coverage(Period { from: 100, until: 200 }, max_age)
  (coverage.seconds, coverage.light)
}

test "a reading holds until the next one or the age limit" {
  expect measure([]) == (0, 0)
  expect measure([(110, 5)]) == (30, 150)
  expect measure([(110, 5), (120, 7)]) == (40, 10 * 5 + 30 * 7)
  expect measure([(110, 5), (140, 7)]) == (60, 30 * 5 + 30 * 7)
  expect measure([(110, 5), (141, 7)]) == (60, 30 * 5 + 30 * 7)
  expect measure([(110, 0)]) == (30, 0)
}

test "only the seconds inside the period count" {
  expect measure([(70, 5)]) == (0, 0)
  expect measure([(71, 5)]) == (1, 5)
  expect measure([(90, 9), (100, 5)]) == (30, 150)
  expect measure([(199, 5)]) == (1, 5)
  expect measure([(200, 5)]) == (0, 0)
  expect measure([(0, 5)], Int.max_value()) == (100, 500)
}

test "the brightest of conflicting readings holds, and a repeat adds nothing" {
  expect measure([(110, 9), (110, 2)]) == (30, 270)
  expect measure([(110, 2), (110, 9)]) == (30, 270)
  expect measure([(120, 7), (110, 5), (120, 7), (110, 5)]) == (40, 10 * 5 + 30 * 7)
}

test "a repeat is dropped, and a conflict is kept" {
  dim = Reading { at: 110, brightness: 2 }
  bright = Reading { at: 110, brightness: 9 }
  expect Timeline.new([bright, dim, bright, dim]).readings == [dim, bright]
}

test "the greatest brightness can last for ten thousand years" {
  all_time = Period { from: -62_167_219_200, until: 253_402_300_800 }
  timeline = Timeline.new([Reading { at: all_time.from, brightness: Int.max_value() }])
  expect timeline.coverage(all_time, Int.max_value()).light
    == i128(Int.max_value()) * 315_569_520_000
}

type Second = Int where 0 <= it <= 40

test "the stretches add up to the coverage" (pairs: List<(Second, u8)>, a: Second, b: Second) {
  timeline = Timeline.new(pairs.map(((at, brightness)) => Reading { at, brightness }))
  (period, max_age) = (Period { from: min(a, b), until: max(a, b) }, each(1, 5, 50))
  stretches = timeline.stretches(period, max_age)
  expect timeline.coverage(period, max_age) == Coverage {
    seconds: stretches.sum(stretch => stretch.period.seconds()),
    light: stretches.sum(stretch => i128(stretch.brightness) * stretch.period.seconds()),
  }
}

test "no reading bears on an empty period" {
  timeline = Timeline.new([Reading { at: 90, brightness: 5 }])
  expect timeline.bearing_on(Period { from: 100, until: 100 }, 30).is_empty()
}
