// What the plan's claims mean. The definitions take rows in any order, and look at one second at a
// time.
part of plan

import time

// What the museum's clock shows, in seconds since it showed the start of 1970.
pub spec fn clock_at(museum: Zone, second: Int) -> Int {
  if second < first_instant or second > last_instant { return second }
  second + museum.offset_at(Moment.from_seconds(second)).seconds
}

spec fn Days.has(self, day: Int) -> Bool {
  match self {
    :weekly(first, last) => is_in_range(weekday_at(day), first, last)
    :date(date) => day == date
  }
}

spec fn weekday_at(day: Int) -> Int { (day - 4).floor_mod(7) }  // 5 January 1970 was a Monday.

spec fn is_in_range(weekday: Int, first: Int, last: Int) -> Bool {
  if first <= last { first <= weekday <= last } else { weekday >= first or weekday <= last }
}

pub spec fn Lighting.covers(self, clock: Int) -> Bool {
  @days.has(clock.floor_div(seconds_per_day)) and @hours.has(clock.floor_mod(seconds_per_day))
}

// `found` is the greatest brightness of the rows that count, or none if none does.
pub spec fn is_brightest(found: Int?, rows: [Lighting], counts: fn(Lighting) -> Bool) -> Bool {
  brightness = found else return every row in rows { not counts(row) }
  (any row in rows { counts(row) and row.brightness == brightness }) and every row in rows {
    if counts(row) { row.brightness <= brightness }
  }
}

// The light that's planned for a sensor during a second, if any is.
pub spec fn Plan.at(self, sensor: Str, second: Int) -> Int? {
  calendar = @by_sensor.get(sensor) else return none
  calendar.at(clock_at(@museum, second))
}

spec fn Calendar.at(self, clock: Int) -> Int? { level_at(@weekdays, @dates, clock) }

spec fn level_at(weekdays: [DayPlan], dates: Map<Int, DayPlan>, clock: Int) -> Int? {
  level_on(weekdays, dates, clock.floor_div(seconds_per_day), clock.floor_mod(seconds_per_day))
}

spec fn level_on(weekdays: [DayPlan], dates: Map<Int, DayPlan>, day: Int, second: Int) -> Int? {
  if dates.get(day) is some(own) {
    own.at(second)
  } else {
    weekdays.get(weekday_at(day))?.at(second)
  }
}

spec fn Lighting.is_weekly_at(self, weekday: Int, second: Int) -> Bool {
  @days is :weekly(first, last) and is_in_range(weekday, first, last) and @hours.has(second)
}

spec fn Lighting.is_dated_at(self, day: Int, second: Int) -> Bool {
  @days is :date(date) and date == day and @hours.has(second)
}

// The weekly light, once the rows for that date have brightened it.
spec fn with_dates(weekly: Int?, rows: [Lighting], day: Int, second: Int) -> Int? {
  claim if weekly is some(least) { result is some(found) and found >= least }
  claim every row in rows {
    if row.is_dated_at(day, second) { result is some(found) and found >= row.brightness }
  }

  claim result == weekly
    or any row in rows { row.is_dated_at(day, second) and result == row.brightness }

  last = rows.last() else return weekly
  earlier = with_dates(weekly, rows[..rows.size - 1], day, second)
  if last.is_dated_at(day, second) { day_plan.brighter(earlier, last.brightness) } else { earlier }
}

proof fn dates_complete_the_week(weekly: Int?, rows: [Lighting], clock: Int) {
  spec day = clock.floor_div(seconds_per_day)
  spec second = clock.floor_mod(seconds_per_day)

  require is_brightest(weekly, rows, row => row.is_weekly_at(weekday_at(day), second))

  claim is_brightest(with_dates(weekly, rows, day, second), rows, row => row.covers(clock))
}

proof fn own_rows_are_enough(
  found: Int?,
  rows: [Lighting],
  own_rows: [Lighting],
  sensor: Str,
  clock: Int,
) {
  require every row in own_rows { rows.has(row) and row.sensor == sensor }
  require every row in rows {
    if row.sensor == sensor { own_rows.has(row) }
  }

  require is_brightest(found, own_rows, row => row.covers(clock))
  claim is_brightest(found, rows, row => row.sensor == sensor and row.covers(clock))
}

// These days and times are the ones that the zone library gives for the museum's clock.
pub proof fn clock_is_the_museums(museum: Zone, second: Instant) {
  spec clock = clock_at(museum, second)

  require time.min_millis <= second * 1000 <= time.max_millis
  require time.min_millis <= clock * 1000 <= time.max_millis

  spec shown = museum.to_local(Moment.from_seconds(second))
  claim shown.date.day_number() == clock.floor_div(seconds_per_day)
  claim shown.date.weekday() == weekday_at(clock.floor_div(seconds_per_day)) + 1
  claim shown.time.ms_since_midnight() == clock.floor_mod(seconds_per_day) * 1000
}
