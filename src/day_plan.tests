fn between(from_hour: Int, to_hour: Int) -> Hours {
  Hours { from: from_hour * 3600, until: to_hour * 3600 }
}

test "a dark hour is planned, and one with no row isn't" {
  var day = DayPlan.new()
  expect day.coverage(all_day) == Coverage { seconds: 0, light: 0 }

  day.brighten(between(23, 24), 0)
  expect day.coverage(all_day) == Coverage { seconds: 3600, light: 0 }
}

test "hours include their start, and not their end" {
  var day = DayPlan.new()
  day.brighten(between(1, 2), 5)
  expect day.coverage(Hours { from: 0, until: 3601 }) == Coverage { seconds: 1, light: 5 }
  expect day.coverage(Hours { from: 7199, until: 7201 }) == Coverage { seconds: 1, light: 5 }
}

type Hour = Int where 0 <= it <= 24

test "each hour has the brightest light that was planned for it" (
  rows: List<(Hour, Hour, u8)>,
  from: Hour,
  to: Hour,
) {
  var day = DayPlan.new()
  for (a, b, brightness) in rows { day.brighten(between(min(a, b), max(a, b)), brightness) }

  (first, end) = each((0, 24), (min(from, to), max(from, to)))
  var expected = Coverage { seconds: 0, light: 0 }
  for hour in first..end {
    covering = rows.filter(((a, b, _)) => min(a, b) <= hour < max(a, b))
    brightest = covering.map(row => Int(row.2)).max() else continue
    expected.seconds += 3600
    expected.light += brightest * 3600
  }

  expect day.coverage(between(first, end)) == expected
}
