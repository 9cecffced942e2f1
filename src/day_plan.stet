// The light that's planned for one sensor through one day on the clock.
import ./timeline { Coverage }
import ./units { Millilux, seconds_per_day }

// Seconds since midnight.
pub type TimeOfDay = Int where 0 <= it <= seconds_per_day

// The seconds from `from` up to, but not including, `until`.
pub data Hours { from: TimeOfDay, until: TimeOfDay } where from <= until

const all_day = Hours { from: 0, until: seconds_per_day }

// `brightness` is none if nothing is planned.
data Span { hours: Hours, brightness: Millilux? }

// The spans fill the day, in order. The whole day's coverage is kept, so that a forecast takes one
// step for most days, however detailed they are.
pub type DayPlan { spans: List<Span>, whole: Coverage }

pub fn DayPlan.new() -> DayPlan {
  DayPlan {
    spans: [Span { hours: all_day, brightness: none }],
    whole: Coverage { seconds: 0, light: 0 },
  }
}

// Plans that light for those hours, except where a brighter one is planned.
pub fn DayPlan.brighten(edit self, hours: Hours, brightness: Millilux) {
  var spans = List<Span>()
  for span in @spans {
    lit = hours.within(span.hours)
    brighter = if span.brightness is some(other) { max(other, brightness) } else { brightness }
    add_span(edit spans, lit.from, span.brightness)
    add_span(edit spans, lit.until, brighter)
    add_span(edit spans, span.hours.until, span.brightness)
  }

  self = DayPlan { whole: add_up(spans, all_day), spans }
}

// Returns how many seconds of those hours are planned, and their light.
pub fn DayPlan.coverage(self, hours: Hours) -> Coverage {
  if hours == all_day { @whole } else { add_up(@spans, hours) }
}

// Adds a span from where the last one ended, unless it would be empty.
fn add_span(edit spans: List<Span>, until: TimeOfDay, brightness: Millilux?) {
  from = spans.last()?.hours.until else 0
  if from < until {
    spans.push(Span { hours: Hours { from, until }, brightness })
  }
}

fn add_up(spans: [Span], hours: Hours) -> Coverage {
  var total = Coverage { seconds: 0, light: 0 }
  for span in spans {
    part = span.hours.within(hours)
    if span.brightness is some(brightness) {
      total.seconds += part.until - part.from
      total.light += i128(brightness) * (part.until - part.from)
    }
  }

  total
}

// If they don't overlap, this is empty, and at the nearer end of `outer`.
fn Hours.within(self, outer: Hours) -> Hours {
  Hours { from: @from.clamp(outer.from, outer.until), until: @until.clamp(outer.from, outer.until) }
}
