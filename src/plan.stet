// The lighting that the museum intends, and how much light that comes to in a period.
import arrays
import zone { Zone }
import ./day_plan { DayPlan, Hours }
import ./timeline { Coverage }
import ./units { Instant, Millilux, Period, seconds_per_day }

// Monday is 0.
pub type Weekday = Int where 0 <= it <= 6

// A range of weekdays includes both ends, and may wrap. A date is in days since the start of 1970.
pub type Days = weekly(first: Weekday, last: Weekday) | date(Int)

// One row of the plan.
pub data Lighting { sensor: Text, days: Days, hours: Hours, brightness: Millilux }

// A sensor with no rows has no entry.
pub type Plan { pub readonly museum: Zone, by_sensor: Map<Text, Calendar> }

// One sensor's days. A date's plan includes that of its weekday.
type Calendar { weekdays: [DayPlan; 7], dates: Map<Int, DayPlan> }

pub fn Plan.new(rows: [Lighting], take museum: Zone) -> Plan {
  var by_sensor = Map<Text, Calendar>()
  for sensor, own_rows in rows.group_by(row => row.sensor) {
    by_sensor[sensor] = Calendar.new(own_rows)
  }

  Plan { museum, by_sensor }
}

// Returns how many of the period's seconds have a row for the sensor, and their light.
pub fn Plan.coverage(self, sensor: Str, period: Period) -> Coverage {
  var total = Coverage { seconds: 0, light: 0 }
  calendar = @by_sensor.get(sensor) else return total

  // Between two changes of the clocks, they show each second once.
  var from = period.from
  while from < period.until {
    offset = @museum.offset_at(Moment.from_seconds(from)).seconds
    until: Instant = if @museum.next_change(Moment.from_seconds(from)) is some(change) {
      min(change.seconds(), period.until)
    } else {
      period.until
    }

    total = total.plus(calendar.coverage(from + offset, until + offset))
    from = until
  }

  total
}

fn Calendar.new(rows: [Lighting]) -> Calendar {
  var weekdays = arrays.map([0, 1, 2, 3, 4, 5, 6], weekday => weekday_plan(rows, weekday))
  var dates = Map<Int, DayPlan>()
  for row in rows {
    :date(day) = row.days else continue
    dates.get_or_insert(day, weekdays[weekday_of(day)]).brighten(row.hours, row.brightness)
  }

  Calendar { weekdays, dates }
}

fn weekday_plan(rows: [Lighting], weekday: Weekday) -> DayPlan {
  var day = DayPlan.new()
  for row in rows {
    :weekly(first, last) = row.days else continue
    if (weekday - first).floor_mod(7) <= (last - first).floor_mod(7) {
      day.brighten(row.hours, row.brightness)
    }
  }

  day
}

// These times are what the museum's clock shows, in seconds since it showed the start of 1970.
fn Calendar.coverage(self, from: Int, until: Int) -> Coverage {
  var total = Coverage { seconds: 0, light: 0 }, at = from
  while at < until {
    day = at.floor_div(seconds_per_day)
    midnight = day * seconds_per_day
    end = min(midnight + seconds_per_day, until)
    total = total.plus(@on(day).coverage(Hours { from: at - midnight, until: end - midnight }))
    at = end
  }

  total
}

fn Calendar.on(self, day: Int) -> read DayPlan { @dates.get(day) else @weekdays[weekday_of(day)] }

// 1970 began on a Thursday.
fn weekday_of(day: Int) -> Weekday { (day + 3).floor_mod(7) }
