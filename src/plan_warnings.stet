// Finds where a forecast may mislead. None of it changes a total.
import ./budget { Artwork, Sensors }
import ./forecast
import ./plan { Plan }
import ./report
import ./timeline { Timeline }
import ./units { Instant, MaxAge, MilliluxSeconds, Period, first_instant, seconds_per_day }

// An artwork gets at most one warning of each kind for each sensor that it's still to be under.
pub fn find(
  artworks: [Artwork],
  cutoff: Instant,
  plan: Plan,
  sensors: Sensors,
  max_age: MaxAge,
  unit: report.Unit,
) -> List<Text> {
  last_week = Period { from: max(cutoff - 7 * seconds_per_day, first_instant), until: cutoff }
  var excesses = Map<Text, MilliluxSeconds>(), problems = List<Text>()
  for sensor, timeline in sensors {
    excesses[sensor] = excess_light(timeline, last_week, max_age, plan, sensor)
  }

  for artwork in artworks {
    future = forecast.future_of(artwork, cutoff)
    for sensor, displays in artwork.displays.group_by(display => display.sensor) {
      periods = displays.map(display => display.period.within(future))
      if periods.all(period => period.seconds() == 0) { continue }

      subject = "{artwork.name}: sensor {sensor}"
      unplanned = periods.sum(period => period.seconds() - plan.coverage(sensor, period).seconds)
      if unplanned > 0 {
        length = report.format_seconds(unplanned)
        problems.push("{subject} has no plan for {length}; the worst case was used")
      }

      if excesses.get(sensor) is some(excess) and excess > 0 {
        amount = report.format_exposure(excess, unit)
        problems.push("{subject} measured {amount} more than planned in the last 7 days")
      }
    }
  }

  problems
}

// The measured light less the planned, over the period's seconds that have both.
fn excess_light(
  timeline: Timeline,
  period: Period,
  max_age: MaxAge,
  plan: Plan,
  sensor: Str,
) -> MilliluxSeconds {
  timeline.stretches(period, max_age).sum(stretch => {
    planned = plan.coverage(sensor, stretch.period)
    i128(stretch.brightness) * planned.seconds - planned.light
  })
}
