// Judges the artworks by all that the files say.
import ./budget { Artwork, Sensors }
import ./forecast { Forecast, light_between }
import ./plan { Plan }
import ./plan_warnings
import ./report { Report, Unit, Verdict }
import ./units { Instant, MaxAge, last_instant }
import ./warnings

// The artworks have all their display time. What's before `cutoff` is charged by the readings, and
// if there's a plan, the rest is forecast.
pub data Survey {
  artworks: List<Artwork>,
  sensors: Sensors,
  max_age: MaxAge,
  cutoff: Instant,
  plan: Plan?,
}

// The report depends on nothing but these arguments, so the same readings give the same report.
pub fn Survey.judge(self, unit: Unit) -> Report uses nothing {
  // Every piece is assessed, and a plan never changes what's been charged.
  claim result.assessments()
    == @artworks.map(artwork => artwork.as_of(@cutoff).assess(@sensors, @max_age))

  // No sensor's readings go unnoticed: an artwork names it, or a warning does.
  claim every sensor, _ in @sensors {
    warnings.is_used(sensor, @artworks)
      or result.warnings.has("Sensor {sensor} has readings, but no artwork uses it")
  }

  claim result.is_any_over_budget()
    == any artwork in @artworks { @charge(artwork) > artwork.budget }

  // Every piece is forecast from just where its count ended.
  claim result.ends_any_over_budget()
    == (@plan is some(given) and any artwork in @artworks {
      @charge(artwork) + light_between(artwork, given, @cutoff, last_instant) > artwork.budget
    })

  Report {
    unit,
    verdicts: @artworks.map(artwork => @verdict(artwork)),
    forecast_zone: @plan?.museum,
    warnings: @find_warnings(unit),
  }
}

spec fn Survey.charge(self, artwork: Artwork) -> Int {
  artwork.as_of(@cutoff).charge(@sensors, @max_age)
}

fn Survey.verdict(self, artwork: Artwork) -> Verdict {
  assessment = artwork.as_of(@cutoff).assess(@sensors, @max_age)
  forecast = @plan.map(given => Forecast.of(artwork, assessment.remaining(), @cutoff, given))
  Verdict { assessment, forecast }
}

// Those about the readings come first, then those about the plan, and then the unused sensors.
fn Survey.find_warnings(self, unit: Unit) -> List<Text> {
  var found =
    @artworks.flat_map(artwork => warnings.find(artwork.as_of(@cutoff), @sensors, @max_age))
  if @plan is some(given) {
    found += plan_warnings.find(@artworks, @cutoff, given, @sensors, @max_age, unit)
  }

  found += warnings.find_unused(@artworks, @sensors)
  found
}
