// What the display time that's still to come will cost, if the light goes as planned.
part forecast_spec

import ./budget { Artwork, Display, Sensors }
import ./levels { light_in, seconds_in }
import ./plan { Plan }
import ./units { Instant, MaxAge, MilliluxSeconds, Period, last_instant }

// The time in `by` is the start of the first second that puts the piece above its budget.
pub type TakeDown = already_over | by(Instant) | no_need

pub data Forecast {
  name: Text,
  to_come: MilliluxSeconds,
  remaining_at_end: MilliluxSeconds,
  take_down: TakeDown,
}

// `remaining` is what was left of the artwork's budget at `cutoff`.
pub fn Forecast.of(
  artwork: Artwork,
  remaining: MilliluxSeconds,
  cutoff: Instant,
  plan: Plan,
) -> Forecast {
  claim result.name == artwork.name
  claim result.to_come == light_between(artwork, plan, cutoff, last_instant)
  claim result.remaining_at_end == remaining - result.to_come
  claim (result.take_down is :already_over) == (remaining < 0)
  claim (result.take_down is :no_need) == (result.remaining_at_end >= 0)
  claim if result.take_down is :by(second) {
    cutoff <= second < last_instant
      and light_between(artwork, plan, cutoff, second) <= remaining
      and light_between(artwork, plan, cutoff, second + 1) > remaining
  }

  future = future_of(artwork, cutoff)
  proof light_is_never_negative(artwork, plan, cutoff, last_instant)
  to_come = cost(artwork, future, plan)
  take_down: TakeDown = if remaining < 0 {
    :already_over
  } else if to_come > remaining {
    :by(first_second_over(artwork, remaining, future, plan))
  } else {
    :no_need
  }

  Forecast { name: artwork.name, to_come, remaining_at_end: remaining - to_come, take_down }
}

pub fn Forecast.ends_over_budget(self) -> Bool { @remaining_at_end < 0 }

// From `cutoff` until the artwork comes down for the last time.
pub fn future_of(artwork: Artwork, cutoff: Instant) -> Period {
  claim result.from == cutoff
  claim every display in artwork.displays { display.period.until <= result.until }

  var until = cutoff
  for display in artwork.displays { until = max(until, display.period.until) }
  Period { from: cutoff, until }
}

// Halves the period until one second is left, so the order of the displays doesn't matter.
fn first_second_over(
  artwork: Artwork,
  remaining: MilliluxSeconds,
  future: Period,
  plan: Plan,
) -> Instant {
  proved require 0 <= remaining < light_between(artwork, plan, future.from, future.until)
  claim future.from <= result < future.until
  claim light_between(artwork, plan, future.from, result) <= remaining
  claim light_between(artwork, plan, future.from, result + 1) > remaining

  var from = future.from, until = future.until, left = remaining
  while until - from > 1 {
    // The piece is within its budget at `from`, and over it at `until`.
    invariant left == remaining - light_between(artwork, plan, future.from, from) and left >= 0
    invariant light_between(artwork, plan, future.from, until) > remaining

    middle = from + (until - from) / 2
    proof light_joins(artwork, plan, future.from, from, middle)
    first_half = cost(artwork, Period { from, until: middle }, plan)
    if first_half > left {
      until = middle
    } else {
      from = middle
      left -= first_half
    }
  }

  from
}

// What the artwork's display time within `window` will cost.
fn cost(artwork: Artwork, window: Period, plan: Plan) -> MilliluxSeconds {
  claim result == light_between(artwork, plan, window.from, window.until)

  artwork.displays.sum(display => display_cost(display, window, plan))
}

fn display_cost(display: Display, window: Period, plan: Plan) -> MilliluxSeconds {
  claim result == cost_between(display, plan, window.from, window.until)

  period = display.period.within(window)
  proof costs_add_up(display, plan, period.from, period.until)
  planned = plan.coverage(display.sensor, period)
  planned.light + i128(display.worst_case) * (period.seconds() - planned.seconds)
}
