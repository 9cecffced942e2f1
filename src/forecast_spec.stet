// What the forecast's claims mean, and the harm that they rule out.
part of forecast

pub spec fn cost_at(display: Display, plan: Plan, second: Int) -> Int {
  plan.at(display.sensor, second) else display.worst_case
}

spec fn cost_between(display: Display, plan: Plan, from: Int, until: Int) -> Int {
  range_list(max(display.period.from, from), min(display.period.until, until))
    .sum(second => cost_at(display, plan, second))
}

// What all of an artwork's seconds on display cost, from `from` up to `until`.
pub spec fn light_between(artwork: Artwork, plan: Plan, from: Int, until: Int) -> Int {
  artwork.displays.sum(display => cost_between(display, plan, from, until))
}

proof fn costs_add_up(display: Display, plan: Plan, from: Int, until: Int) {
  require from <= until
  decreases until - from
  claim range_list(from, until).sum(second => cost_at(display, plan, second))
    == light_in(second => plan.at(display.sensor, second), from, until) + display.worst_case * (
      until - from - seconds_in(second => plan.at(display.sensor, second), from, until)
    )

  if from < until { costs_add_up(display, plan, from, until - 1) }
}

proof fn costs_join(display: Display, plan: Plan, from: Int, middle: Int, until: Int) {
  require from <= middle <= until
  decreases until - middle
  claim cost_between(display, plan, from, until)
    == cost_between(display, plan, from, middle) + cost_between(display, plan, middle, until)

  if middle < until { costs_join(display, plan, from, middle, until - 1) }
}

proof fn light_joins(artwork: Artwork, plan: Plan, from: Int, middle: Int, until: Int) {
  require from <= middle <= until
  claim light_between(artwork, plan, from, until)
    == light_between(artwork, plan, from, middle) + light_between(artwork, plan, middle, until)

  prove every display in artwork.displays {
    cost_between(display, plan, from, until)
      == cost_between(display, plan, from, middle) + cost_between(display, plan, middle, until)
  } by {
    costs_join(display, plan, from, middle, until)
  }
}

// No second gives light back, so a piece that has gone over its budget stays over.
pub proof fn light_is_never_negative(artwork: Artwork, plan: Plan, from: Int, until: Int) {
  claim light_between(artwork, plan, from, until) >= 0

  prove every display in artwork.displays { cost_between(display, plan, from, until) >= 0 } by {
    prove every second: Int { cost_at(display, plan, second) >= 0 }
  }
}
