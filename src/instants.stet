// Reads and writes times.
import time
import zone { Zone }
import ./units { Instant, seconds_per_day }

pub const timestamp_form = "a time in whole seconds with a zone, such as 2027-03-01T09:30:00Z"

pub fn parse_timestamp(text: Str) -> Instant? {
  timestamp = time.Timestamp.parse(text) catch _ { return none }
  (seconds, _) = timestamp.to_parts()
  if has_fraction(text) { none } else { seconds }
}

// This looks at the text, since a parsed Timestamp has lost any digits after the ninth.
fn has_fraction(timestamp: Str) -> Bool {
  (_, some(rest)) = timestamp.cut('.') else return false
  rest.get(rest.skip(0, "0")) is some(byte) and byte.is_digit()
}

pub type DayEdge = start | end

pub fn is_date(text: Str) -> Bool { time.Date.parse(text) is not none }

// A date stands for that edge of its day in the museum's zone, and for nothing if there's no zone.
pub fn parse_date_or_timestamp(text: Str, edge: DayEdge, museum_zone: Zone?) -> Instant? {
  date = time.Date.parse(text) else return parse_timestamp(text)
  day_edge(date, edge, try museum_zone)
}

fn day_edge(date: time.Date, edge: DayEdge, museum_zone: Zone) -> Instant {
  match edge {
    :start => museum_zone.start_of_day(date).seconds()
    :end => if date.plus_days(1) is some(next) {
      museum_zone.start_of_day(next).seconds()
    } else {
      // No Date follows the last day of 9999, on which no zone changes its clocks.
      museum_zone.start_of_day(date).seconds() + seconds_per_day
    }
  }
}

pub fn format(at: Instant) -> Text { time.Timestamp.of(Moment.from_seconds(at)).text() }
