// Reads and writes times.
import time
import ./units { Instant, seconds_per_day }

pub const timestamp_form = "a time in whole seconds with a zone, such as 2027-03-01T09:30:00Z"

pub fn parse_timestamp(text: Str) -> Instant? {
  timestamp = time.Timestamp.parse(text) catch _ { return none }
  (seconds, _) = timestamp.to_parts()
  if has_fraction(text) { none } else { seconds }
}

// This looks at the text, since a parsed Timestamp has lost any digits after the ninth.
fn has_fraction(timestamp: Str) -> Bool {
  (_, some(rest)) = timestamp.cut('.') else return false
  rest.get(rest.skip(0, "0")) is some(byte) and byte.is_digit()
}

pub type DayEdge = start | end

// A date stands for that edge of its day in UTC.
pub fn parse_date_or_timestamp(text: Str, edge: DayEdge) -> Instant? {
  date = time.Date.parse(text) else return parse_timestamp(text)
  match edge {
    :start => date.day_number() * seconds_per_day
    :end => (date.day_number() + 1) * seconds_per_day
  }
}

pub fn format(at: Instant) -> Text { time.Timestamp.of(Moment.from_seconds(at)).text() }
