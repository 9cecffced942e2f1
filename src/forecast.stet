// What the display time that's still to come will cost, if the light goes as planned.
import ./budget { Artwork, Display }
import ./plan { Plan }
import ./units { Instant, MilliluxSeconds, Period }

// The time in `by` is the start of the first second that puts the piece above its budget.
pub type TakeDown = already_over | by(Instant) | no_need

pub data Forecast {
  name: Text,
  to_come: MilliluxSeconds,
  remaining_at_end: MilliluxSeconds,
  take_down: TakeDown,
}

// `remaining` is what was left of the artwork's budget at `cutoff`.
pub fn Forecast.of(
  artwork: Artwork,
  remaining: MilliluxSeconds,
  cutoff: Instant,
  plan: Plan,
) -> Forecast {
  future = future_of(artwork, cutoff)
  to_come = cost(artwork, future, plan)
  take_down: TakeDown = if remaining < 0 {
    :already_over
  } else if to_come > remaining {
    :by(first_second_over(artwork, remaining, future, plan))
  } else {
    :no_need
  }

  Forecast { name: artwork.name, to_come, remaining_at_end: remaining - to_come, take_down }
}

pub fn Forecast.ends_over_budget(self) -> Bool { @remaining_at_end < 0 }

// From `cutoff` until the artwork comes down for the last time.
pub fn future_of(artwork: Artwork, cutoff: Instant) -> Period {
  var until = cutoff
  for display in artwork.displays { until = max(until, display.period.until) }
  Period { from: cutoff, until }
}

// Halves the period until one second is left, so the order of the displays doesn't matter.
fn first_second_over(
  artwork: Artwork,
  remaining: MilliluxSeconds,
  future: Period,
  plan: Plan,
) -> Instant {
  var from = future.from, until = future.until, left = remaining
  while until - from > 1 {
    middle = from + (until - from) / 2
    first_half = cost(artwork, Period { from, until: middle }, plan)
    if first_half > left {
      until = middle
    } else {
      from = middle
      left -= first_half
    }
  }

  from
}

// What the artwork's display time within `window` will cost.
fn cost(artwork: Artwork, window: Period, plan: Plan) -> MilliluxSeconds {
  artwork.displays.sum(display => display_cost(display, window, plan))
}

fn display_cost(display: Display, window: Period, plan: Plan) -> MilliluxSeconds {
  period = display.period.within(window)
  planned = plan.coverage(display.sensor, period)
  planned.light + i128(display.worst_case) * (period.seconds() - planned.seconds)
}
