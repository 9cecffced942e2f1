// The lighting that the museum intends, and how much light that comes to in a period.
part plan_spec

import zone { Zone }
import ./day_plan { DayPlan }
import ./levels { light_in, seconds_in }
import ./units {
  Coverage, Hours, Instant, Millilux, Period, first_instant, last_instant, seconds_per_day,
}

// Monday is 0.
pub type Weekday = Int where 0 <= it <= 6

// A range of weekdays includes both ends, and may wrap. A date is in days since the start of 1970.
pub type Days = weekly(first: Weekday, last: Weekday) | date(Int)

// One row of the plan.
pub data Lighting { sensor: Text, days: Days, hours: Hours, brightness: Millilux }

// A sensor with no rows has no entry.
pub type Plan { pub readonly museum: Zone, by_sensor: Map<Text, Calendar> }

// One sensor's days. A date's plan includes that of its weekday.
type Calendar { weekdays: List<DayPlan>, dates: Map<Int, DayPlan> } where weekdays.size == 7

pub fn Plan.new(rows: [Lighting], take museum: Zone) -> Plan {
  claim identical(result.museum, old museum)

  // Each second has the light of the sensor's brightest row for what the clock then shows.
  claim every sensor: Text {
    every second: Int {
      clock = clock_at(result.museum, second)
      is_brightest(
        result.at(sensor, second),
        rows,
        row => row.sensor == sensor and row.covers(clock),
      )
    }
  }

  var by_sensor = Map<Text, Calendar>()
  groups = rows.group_by(row => row.sensor)
  for sensor, own_rows in groups {
    invariant every name, done in by_sensor {
      every clock: Int {
        is_brightest(done.at(clock), rows, row => row.sensor == name and row.covers(clock))
      }
    }

    invariant every row in rows { by_sensor.has(row.sensor) or _rest.has(row.sensor) }

    calendar = Calendar.new(own_rows)
    prove every clock: Int {
      is_brightest(calendar.at(clock), rows, row => row.sensor == sensor and row.covers(clock))
    } by {
      own_rows_are_enough(calendar.at(clock), rows, own_rows, sensor, clock)
    }

    by_sensor[sensor] = calendar
  }

  Plan { museum, by_sensor }
}

// Returns how many of the period's seconds have a row for the sensor, and their light.
pub fn Plan.coverage(self, sensor: Str, period: Period) -> Coverage {
  claim result.seconds == seconds_in(second => @at(sensor, second), period.from, period.until)
  claim result.light == light_in(second => @at(sensor, second), period.from, period.until)

  var total = Coverage { seconds: 0, light: 0 }
  calendar = @by_sensor.get(sensor) else return total

  // Between two changes of the clocks, they show each second once.
  var from = period.from
  while from < period.until {
    invariant period.from <= from <= period.until
    invariant total.seconds == seconds_in(second => @at(sensor, second), period.from, from)
    invariant total.light == light_in(second => @at(sensor, second), period.from, from)

    offset = @museum.offset_at(Moment.from_seconds(from)).seconds
    until: Instant = if @museum.next_change(Moment.from_seconds(from)) is some(change) {
      min(change.seconds(), period.until)
    } else {
      period.until
    }

    proof levels.shifted_totals(
      second => @at(sensor, second),
      clock => calendar.at(clock),
      from,
      until,
      offset,
    )
    total = total.plus(calendar.coverage(from + offset, until + offset))
    from = until
  }

  total
}

fn Calendar.new(rows: [Lighting]) -> Calendar {
  claim every clock: Int {
    is_brightest(result.at(clock), rows, row => row.covers(clock))
  }

  weekdays = List.filled_by(7, weekday => weekday_plan(rows, weekday))
  var dates = Map<Int, DayPlan>()
  for index, row in rows {
    invariant every day: Int {
      every second in 0..seconds_per_day {
        level_on(weekdays, dates, day, second)
          == with_dates(weekdays[weekday_at(day)].at(second), rows[..index], day, second)
      }
    }

    :date(day) = row.days else continue
    dates.get_or_insert(day, weekdays[weekday_of(day)]).brighten(row.hours, row.brightness)
  }

  prove every clock: Int {
    is_brightest(level_at(weekdays, dates, clock), rows, row => row.covers(clock))
  } by {
    spec day = clock.floor_div(seconds_per_day)
    spec second = clock.floor_mod(seconds_per_day)
    prove is_brightest(
      weekdays[weekday_at(day)].at(second),
      rows,
      row => row.is_weekly_at(weekday_at(day), second),
    )
    dates_complete_the_week(weekdays[weekday_at(day)].at(second), rows, clock)
  }

  Calendar { weekdays, dates }
}

fn weekday_plan(rows: [Lighting], weekday: Weekday) -> DayPlan {
  claim every second in 0..seconds_per_day {
    is_brightest(result.at(second), rows, row => row.is_weekly_at(weekday, second))
  }

  var day = DayPlan.new()
  for index, row in rows {
    invariant every second in 0..seconds_per_day {
      is_brightest(day.at(second), rows[..index], done => done.is_weekly_at(weekday, second))
    }

    :weekly(first, last) = row.days else continue
    if (weekday - first).floor_mod(7) <= (last - first).floor_mod(7) {
      day.brighten(row.hours, row.brightness)
    }
  }

  day
}

// These times are what the museum's clock shows, in seconds since it showed the start of 1970.
fn Calendar.coverage(self, from: Int, until: Int) -> Coverage {
  proved require from <= until
  claim result.seconds == seconds_in(clock => @at(clock), from, until)
  claim result.light == light_in(clock => @at(clock), from, until)

  var total = Coverage { seconds: 0, light: 0 }, at = from
  while at < until {
    invariant total.seconds == seconds_in(clock => @at(clock), from, at)
    invariant total.light == light_in(clock => @at(clock), from, at)

    day = at.floor_div(seconds_per_day)
    today = @on(day)
    midnight = day * seconds_per_day
    end = min(midnight + seconds_per_day, until)
    proof levels.shifted_totals(clock => @at(clock), second => today.at(second), at, end, -midnight)
    proof levels.totals_join(clock => @at(clock), from, at, end)
    total = total.plus(today.coverage(Hours { from: at - midnight, until: end - midnight }))
    at = end
  }

  total
}

fn Calendar.on(self, day: Int) -> read DayPlan { @dates.get(day) else @weekdays[weekday_of(day)] }

// 1970 began on a Thursday.
fn weekday_of(day: Int) -> Weekday { (day + 3).floor_mod(7) }
