// The light that's planned for one sensor through one day on the clock.
part day_plan_spec

import ./levels { light_in, seconds_in }
import ./units { Coverage, Hours, Millilux, TimeOfDay, seconds_per_day }

const all_day = Hours { from: 0, until: seconds_per_day }

// `brightness` is none if nothing is planned.
data Span { hours: Hours, brightness: Millilux? }

// The spans fill the day, in order. The whole day's coverage is kept, so that a forecast takes one
// step for most days, however detailed they are.
pub type DayPlan { spans: List<Span>, whole: Coverage }
  claim is_unbroken(@spans) and end_of(@spans) == seconds_per_day
  claim adds_up(@whole, @spans, 0, seconds_per_day)

pub fn DayPlan.new() -> DayPlan {
  claim every second: Int { result.at(second) is none }

  spans: List<Span> = [Span { hours: all_day, brightness: none }]
  DayPlan { whole: add_up(spans, all_day), spans }
}

// Plans that light for those hours, except where a brighter one is planned.
pub fn DayPlan.brighten(edit self, hours: Hours, brightness: Millilux) {
  claim every second in 0..seconds_per_day {
    had = (old self).at(second)
    @at(second) == if hours.has(second) { brighter(had, brightness) } else { had }
  }

  var spans = List<Span>()
  for index, span in @spans {
    invariant is_unbroken(spans) and end_of(spans) == end_of(@spans[..index])
    invariant every second in 0..end_of(spans) {
      had = @at(second)
      level_in(spans, second) == if hours.has(second) { brighter(had, brightness) } else { had }
    }

    proof span_sets_the_level(@spans, index)
    lit = hours.within(span.hours)
    lit_by = if span.brightness is some(other) { max(other, brightness) } else { brightness }
    add_span(edit spans, lit.from, span.brightness)
    add_span(edit spans, lit.until, lit_by)
    add_span(edit spans, span.hours.until, span.brightness)
  }

  self = DayPlan { whole: add_up(spans, all_day), spans }
}

// Returns how many seconds of those hours are planned, and their light.
pub fn DayPlan.coverage(self, hours: Hours) -> Coverage {
  claim result.seconds == seconds_in(second => @at(second), hours.from, hours.until)
  claim result.light == light_in(second => @at(second), hours.from, hours.until)

  if hours == all_day { @whole } else { add_up(@spans, hours) }
}

// Adds a span from where the last one ended, unless it would be empty.
fn add_span(edit spans: List<Span>, until: TimeOfDay, brightness: Millilux?) {
  proved require is_unbroken(spans) and end_of(spans) <= until
  claim is_unbroken(spans) and end_of(spans) == until
  claim every second in 0..until {
    level_in(spans, second)
      == if second < end_of(old spans) { level_in(old spans, second) } else { brightness }
  }

  from = spans.last()?.hours.until else 0
  if from < until {
    spans.push(Span { hours: Hours { from, until }, brightness })
  }
}

fn add_up(spans: [Span], hours: Hours) -> Coverage {
  proved require is_unbroken(spans) and end_of(spans) == seconds_per_day
  claim adds_up(result, spans, hours.from, hours.until)

  var total = Coverage { seconds: 0, light: 0 }
  for index, span in spans {
    invariant adds_up(
      total,
      spans,
      hours.from,
      max(hours.from, min(end_of(spans[..index]), hours.until)),
    )

    part = span.hours.within(hours)
    proof span_sets_the_level(spans, index)
    proof levels.steady_totals(
      second => level_in(spans, second),
      part.from,
      part.until,
      span.brightness,
    )
    proof levels.totals_join(second => level_in(spans, second), hours.from, part.from, part.until)
    if span.brightness is some(brightness) {
      total.seconds += part.until - part.from
      total.light += i128(brightness) * (part.until - part.from)
    }
  }

  total
}
