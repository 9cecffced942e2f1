// Reads and writes times.
import time
import zone { LocalTime, Zone }
import ./units { Instant }

pub const timestamp_form = "a time in whole seconds with a zone, such as 2027-03-01T09:30:00Z"

pub fn parse_timestamp(text: Str) -> Instant? {
  timestamp = time.Timestamp.parse(text) catch _ { return none }
  (seconds, _) = timestamp.to_parts()
  if has_fraction(text) { none } else { seconds }
}

// This looks at the text, since a parsed Timestamp has lost any digits after the ninth.
fn has_fraction(timestamp: Str) -> Bool {
  (_, some(rest)) = timestamp.cut('.') else return false
  rest.get(rest.skip(0, "0")) is some(byte) and byte.is_digit()
}

// Why a reading's time doesn't stand for one second. `repeated` has the two that it might be.
pub type BadTime = malformed | needs_zone | skipped | repeated(first: Text, second: Text)

// A timestamp whose zone is left off is a time on the museum's clock.
pub fn parse_reading_time(text: Str, museum_zone: Zone?) -> Instant {
  // A time that has a zone keeps it. Any other needs the museum's.
  claim if parse_timestamp(text) is some(at) {
    succeeds and result == at
  } else {
    fails or (museum_zone is not none and parse_clock_time(text) is not none)
  }

  // A reading is never put at the wrong second: whenever the logger's clock showed that time,
  // that's when it counts from. The zone library makes no claims about the years 0 and 9999.
  claim if succeeds
      and parse_timestamp(text) is none
      and museum_zone is some(museum)
      and parse_clock_time(text) is some(clock)
      and 0 < clock.shown.date.year < 9999 {
    shown_at = Moment.from_seconds(if clock.is_leap { result - 1 } else { result })
    is_only_showing(museum, clock.shown, shown_at)
  }

  // A time that the clock shows just once is accepted.
  claim if museum_zone is some(museum)
      and parse_clock_time(text) is some(clock)
      and 0 < clock.shown.date.year < 9999
      and not clock.is_leap {
    every taken: Moment {
      if is_only_showing(museum, clock.shown, taken) { succeeds }
    }
  }

  if parse_timestamp(text) is some(at) { return at }
  clock = parse_clock_time(text) else fail BadTime.malformed
  museum = museum_zone else fail BadTime.needs_zone
  match museum.to_moment(clock.shown) {
    :unique(moment) => clock.instant_at(moment) else fail BadTime.malformed
    :skipped(..) => fail BadTime.skipped

    // A guess could make a dark reading hold during an hour in which it wasn't taken.
    :ambiguous(first, second) =>
      fail BadTime.repeated(format_in(museum, first.seconds()), format_in(museum, second.seconds()))
  }
}

spec fn is_only_showing(museum: Zone, shown: LocalTime, at: Moment) -> Bool {
  every moment: Moment { museum.shows(moment, shown) == (moment == at) }
}

// No LocalTime is a leap second, so for one of those, `shown` is the second before it.
data ClockTime { shown: LocalTime, is_leap: Bool }

// Reads the text as if it were in UTC, so that it has just the forms that a timestamp has.
fn parse_clock_time(text: Str) -> ClockTime? {
  is_leap = text.slice(16, 19) == ":60"
  in_utc = if is_leap { "{text[..16]}:59{text[19..]}Z" } else { "{text}Z" }
  moment = Moment.from_seconds(try parse_timestamp(in_utc))
  ClockTime {
    shown: LocalTime { date: time.date(moment), time: time.time_of_day(moment) },
    is_leap,
  }
}

// Takes the moment at which the clock showed `shown`. Like a timestamp, the time has to be in the
// years 0 to 9999 in UTC, and a leap second has to end June or December there.
fn ClockTime.instant_at(self, moment: Moment) -> Instant? {
  at = if @is_leap { moment + 1s } else { moment }
  if not time.min_millis <= at.ms() <= time.max_millis { return none }
  if @is_leap and not begins_half_year(at) { return none }
  at.seconds()
}

fn begins_half_year(at: Moment) -> Bool {
  date = time.date(at)
  date.month is 1 | 7 and date.day == 1 and at == date.start_of_day()
}

pub type DayEdge = start | end

pub fn is_date(text: Str) -> Bool { time.Date.parse(text) is not none }

// A date stands for that edge of its day in the museum's zone, and for nothing if there's no zone.
pub fn parse_date_or_timestamp(text: Str, edge: DayEdge, museum_zone: Zone?) -> Instant? {
  claim if time.Date.parse(text) is some(date) {
    if museum_zone is some(museum) {
      result == day_edge(date, edge, museum).seconds()
    } else {
      result is none
    }
  } else {
    result == parse_timestamp(text)
  }

  date = time.Date.parse(text) else return parse_timestamp(text)
  day_edge(date, edge, try museum_zone).seconds()
}

fn day_edge(date: time.Date, edge: DayEdge, museum: Zone) -> Moment {
  // It's the first moment at which the museum's calendar has reached that edge. The zone library
  // makes no claims about the years 0 and 9999.
  claim if 0 < date.year < 9998 {
    has_reached(museum, result, date, edge) and every earlier: Moment {
      if earlier < result { not has_reached(museum, earlier, date, edge) }
    }
  }

  if edge is :start { return museum.start_of_day(date) }

  // No Date follows the last day of 9999, on which no zone changes its clocks.
  next = date.plus_days(1) else return museum.start_of_day(date) + 24h
  museum.start_of_day(next)
}

spec fn has_reached(museum: Zone, at: Moment, date: time.Date, edge: DayEdge) -> Bool {
  today = museum.to_local(at).date
  match edge {
    :start => not today.is_before(date)
    :end => date.is_before(today)
  }
}

pub fn format(at: Instant) -> Text { time.Timestamp.of(Moment.from_seconds(at)).text() }

// Writes the museum's time with its offset, or else the time in UTC if no timestamp can hold that.
// Timestamp.format_with_offset won't do, since the museum's last day of 9999 may outlast UTC's.
pub fn format_in(museum: Zone, at: Instant) -> Text {
  offset = museum.offset_at(Moment.from_seconds(at)).seconds
  clock = at + offset
  is_writable = offset % 60 == 0 and time.min_millis <= clock * 1000 <= time.max_millis
  if offset == 0 or not is_writable { return format(at) }
  sign = if offset < 0 { "-" } else { "+" }
  minutes = offset.abs() / 60
  "{format(clock).trim_suffix("Z")}{sign}{(minutes / 60).zero_pad(2)}:{(minutes % 60).zero_pad(2)}"
}
