// What the forecast's claims mean, and the harm that they rule out.
part of forecast

pub spec fn cost_at(display: Display, plan: Plan, second: Int) -> Int {
  plan.at(display.sensor, second) else display.worst_case
}

spec fn cost_between(display: Display, plan: Plan, from: Int, until: Int) -> Int {
  range_list(max(display.period.from, from), min(display.period.until, until))
    .sum(second => cost_at(display, plan, second))
}

// What all of an artwork's seconds on display cost, from `from` up to `until`.
pub spec fn light_between(artwork: Artwork, plan: Plan, from: Int, until: Int) -> Int {
  artwork.displays.sum(display => cost_between(display, plan, from, until))
}

proof fn costs_add_up(display: Display, plan: Plan, from: Int, until: Int) {
  require from <= until
  decreases until - from
  claim range_list(from, until).sum(second => cost_at(display, plan, second))
    == light_in(second => plan.at(display.sensor, second), from, until) + display.worst_case * (
      until - from - seconds_in(second => plan.at(display.sensor, second), from, until)
    )

  if from < until { costs_add_up(display, plan, from, until - 1) }
}

proof fn light_joins(artwork: Artwork, plan: Plan, from: Int, middle: Int, until: Int) {
  require from <= middle <= until
  claim light_between(artwork, plan, from, until)
    == light_between(artwork, plan, from, middle) + light_between(artwork, plan, middle, until)

  prove every display in artwork.displays {
    cost_between(display, plan, from, until)
      == cost_between(display, plan, from, middle) + cost_between(display, plan, middle, until)
  }
}

// No second gives light back, so a piece that has gone over its budget stays over.
pub proof fn light_is_never_negative(artwork: Artwork, plan: Plan, from: Int, until: Int) {
  claim light_between(artwork, plan, from, until) >= 0
}

// From `cutoff` on, each second of the display is charged just what the forecast said.
spec fn goes_as_forecast(
  display: Display,
  sensors: Sensors,
  max_age: Int,
  cutoff: Int,
  plan: Plan,
) -> Bool {
  every second in max(display.period.from, cutoff)..display.period.until {
    display.charge_at(sensors, max_age, second) == cost_at(display, plan, second)
  }
}

// If the light goes as forecast, a later report finds the piece within its budget if it came down
// on time, and over if it stayed up one second longer.
pub proof fn coming_down_on_time_is_just_enough(
  artwork: Artwork,
  sensors: Sensors,
  max_age: MaxAge,
  cutoff: Instant,
  plan: Plan,
  remaining: MilliluxSeconds,
  due: Instant,
) {
  require remaining == artwork.budget - artwork.as_of(cutoff).charge(sensors, max_age)
  require Forecast.of(artwork, remaining, cutoff, plan).take_down == :by(due)
  require every display in artwork.displays {
    goes_as_forecast(display, sensors, max_age, cutoff, plan)
  }

  claim artwork.as_of(due).charge(sensors, max_age) <= artwork.budget
  claim artwork.as_of(due + 1).charge(sensors, max_age) > artwork.budget

  forecast_becomes_the_charge(artwork, sensors, max_age, cutoff, plan, due)
  forecast_becomes_the_charge(artwork, sensors, max_age, cutoff, plan, due + 1)
}

proof fn forecast_becomes_the_charge(
  artwork: Artwork,
  sensors: Sensors,
  max_age: MaxAge,
  cutoff: Instant,
  plan: Plan,
  later: Instant,
) {
  require cutoff <= later
  require every display in artwork.displays {
    goes_as_forecast(display, sensors, max_age, cutoff, plan)
  }

  claim artwork.as_of(later).charge(sensors, max_age)
    == artwork.as_of(cutoff).charge(sensors, max_age) + light_between(artwork, plan, cutoff, later)

  budget.cutoff_charges_the_seconds_before_it(artwork, sensors, max_age, cutoff)
  budget.cutoff_charges_the_seconds_before_it(artwork, sensors, max_age, later)
  prove every display in artwork.displays {
    display.charge_before(sensors, max_age, later)
      == display.charge_before(sensors, max_age, cutoff)
        + cost_between(display, plan, cutoff, later)
  } by {
    display_is_charged_as_forecast(display, sensors, max_age, cutoff, plan, later)
  }
}

proof fn display_is_charged_as_forecast(
  display: Display,
  sensors: Sensors,
  max_age: Int,
  cutoff: Int,
  plan: Plan,
  later: Int,
) {
  require cutoff <= later, goes_as_forecast(display, sensors, max_age, cutoff, plan)
  decreases later - cutoff
  claim display.charge_before(sensors, max_age, later)
    == display.charge_before(sensors, max_age, cutoff) + cost_between(display, plan, cutoff, later)

  if cutoff < later {
    display_is_charged_as_forecast(display, sensors, max_age, cutoff, plan, later - 1)
  }
}
