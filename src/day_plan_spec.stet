// What a day's claims mean.
part of day_plan

// The light that's planned for a second of the day, if any is.
pub spec fn DayPlan.at(self, second: Int) -> Int? {
  claim (result else 0) >= 0

  level_in(@spans, second)
}

pub spec fn brighter(planned: Int?, brightness: Int) -> Int {
  if planned is some(other) and other > brightness { other } else { brightness }
}

spec fn level_in(spans: [Span], second: Int) -> Int? {
  claim (result else 0) >= 0

  last = spans.last() else return none
  if last.hours.has(second) { last.brightness } else { level_in(spans[..spans.size - 1], second) }
}

spec fn end_of(spans: [Span]) -> Int {
  if spans.last() is some(last) { last.hours.until } else { 0 }
}

// The spans begin at midnight, and each begins where the one before it ends.
spec fn is_unbroken(spans: [Span]) -> Bool {
  every index, span in spans { span.hours.from == end_of(spans[..index]) }
}

spec fn adds_up(total: Coverage, spans: [Span], from: Int, until: Int) -> Bool {
  total.seconds == seconds_in(second => level_in(spans, second), from, until)
    and total.light == light_in(second => level_in(spans, second), from, until)
}

proof fn span_sets_the_level(spans: [Span], index: Int) {
  require is_unbroken(spans), 0 <= index < spans.size
  decreases spans.size

  spec span = spans[index]
  claim span.hours.until <= end_of(spans)
  claim every second in span.hours.from..span.hours.until {
    level_in(spans, second) == span.brightness
  }

  if index < spans.size - 1 { span_sets_the_level(spans[..spans.size - 1], index) }
}
