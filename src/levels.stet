// Totals over a stretch of seconds, for the claims about the plan. A level gives each second's
// brightness, or none if it has no light planned.

pub spec fn seconds_in(level: fn(Int) -> Int?, from: Int, until: Int) -> Int {
  range_list(from, until).count(second => level(second) is not none)
}

pub spec fn light_in(level: fn(Int) -> Int?, from: Int, until: Int) -> Int {
  range_list(from, until).sum(second => level(second) else 0)
}

pub proof fn totals_join(level: fn(Int) -> Int?, from: Int, middle: Int, until: Int) {
  require from <= middle <= until
  claim seconds_in(level, from, until)
    == seconds_in(level, from, middle) + seconds_in(level, middle, until)
  claim light_in(level, from, until)
    == light_in(level, from, middle) + light_in(level, middle, until)
}

pub proof fn steady_totals(level: fn(Int) -> Int?, from: Int, until: Int, brightness: Int?) {
  require from <= until, every second in from..until { level(second) == brightness }
  decreases until - from
  claim seconds_in(level, from, until) == if brightness is none { 0 } else { until - from }
  claim light_in(level, from, until) == (brightness else 0) * (until - from)

  if from < until { steady_totals(level, from, until - 1, brightness) }
}

// Two levels that differ only in how their seconds are numbered have the same totals.
pub proof fn shifted_totals(
  level: fn(Int) -> Int?,
  other: fn(Int) -> Int?,
  from: Int,
  until: Int,
  shift: Int,
) {
  require every second in from..until { level(second) == other(second + shift) }
  decreases until - from
  claim seconds_in(level, from, until) == seconds_in(other, from + shift, until + shift)
  claim light_in(level, from, until) == light_in(other, from + shift, until + shift)

  if from < until { shifted_totals(level, other, from, until - 1, shift) }
}
